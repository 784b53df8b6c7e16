// Words a study for the engineer: a headline, a line for each trial, and then its racks.
import unicode
import ./model { Failed, Temperature, ceil_div, degree, temperature_of }
import ./room { Room, Seconds, Zone, name_of_no_failure }
import ./study { Study, Trial }
import ./verdict { Verdict }
import ./conclusion { conclude, first_overheating, is_all_safe, worst_case }

pub fn render(room: Room, study: Study, duration: Duration) -> Text {
  claim result.starts_with(headline(room, study))

  // An all-clear names every zone that warms with nothing failed.
  claim if conclude(study) is :all_safe {
    result.contains(drift_warnings(room.zones, study.baseline().at_end))
  }

  // A room that's safe with nothing failed is what the reader expects, so that gets no table.
  baseline = study.baseline()
  (warnings, shown) = if is_all_safe(baseline) {
    (drift_warnings(room.zones, baseline.at_end), study.trials[1..])
  } else {
    (overheating_warning(baseline), study.trials[..])
  }

  var report = "{headline(room, study)}\nEach failure was followed for {time_text(duration)}.\n"
  report += warnings
  report += "\n{summary(room, shown)}"
  for trial in shown {
    report += "\n{words_for(room, trial.failed).heading}\n{rack_table(room, trial)}"
  }

  if shown.any(trial => count_undecided(trial) > 0) {
    report += "\nAn undecided rack may yet overheat. A longer run (--for) may settle it,\n"
    report += "unless the units that are left have no capacity to spare.\n"
  }

  report
}

fn overheating_warning(baseline: Trial) -> Text {
  if first_overheating(baseline) is none { return "" }
  "The room overheats even with nothing failed.\n"
}

// Whether the zone ends over a tenth of a degree, or 100,000,000 billionths, above its start.
spec fn has_drifted(zone: Zone, at_end: Int) -> Bool {
  at_end - zone.start.units * 10_000_000 > 100_000_000
}

// Failures begin from the file's temperatures, which flatter a zone that doesn't stay at its own.
fn drift_warnings(zones: [Zone], at_end: [Temperature]) -> Text {
  claim every at, zone in zones {
    if has_drifted(zone, at_end[at]) { result.contains(drift_warning(zone, at_end[at])) }
  }

  var warnings = ""
  for at, zone in zones {
    if at_end[at] > temperature_of(zone.start) + degree / 10 {
      warnings += drift_warning(zone, at_end[at])
    }
  }

  warnings
}

fn drift_warning(zone: Zone, at_end: Temperature) -> Text {
  rise = "from {zone.start}C to {temperature_text(at_end)}"
  "With nothing failed, zone {zone.name} warms {rise}, so a later failure may be worse.\n"
}

// How the report refers to a trial: in the summary, above its racks, and around the headline's
// time.
data TrialWords { row: Text, heading: Text, before_time: Text = "", after_time: Text }

fn words_for(room: Room, failed: Failed) -> TrialWords {
  match failed {
    :nothing => TrialWords {
      row: "no failure",
      heading: "If {name_of_no_failure} fails:",
      before_time: "after ",
      after_time: ", with {name_of_no_failure} failed",
    }
    :unit(at) => words_for_failure(room.units[at].name, none)
    :supply(at) => words_for_failure("supply {room.supplies[at].name}", room.supplies[at].outage)
  }
}

fn words_for_failure(name: Str, outage: Seconds?) -> TrialWords {
  length = if outage is some(seconds) { " for {time_text(seconds.units * 1ms)}" } else { "" }
  TrialWords { row: name, heading: "If {name} fails{length}:", after_time: " after {name} fails" }
}

fn headline(room: Room, study: Study) -> Text {
  claim if worst_case(study) is some(worst) and worst.failed is :unit(unit) {
    result
      == "Worst case: {room.racks[worst.rack].name} overheats {time_text(worst.time)} "
        + "after {room.units[unit].name} fails."
  }

  claim if worst_case(study) is some(worst) and worst.failed is :supply(supply) {
    result
      == "Worst case: {room.racks[worst.rack].name} overheats {time_text(worst.time)} "
        + "after supply {room.supplies[supply].name} fails."
  }

  claim if worst_case(study) is some(worst) and worst.failed is :nothing {
    result
      == "Worst case: {room.racks[worst.rack].name} overheats after {time_text(worst.time)}, "
        + "with nothing failed."
  }

  // It never reassures anyone wrongly, and never raises a false alarm.
  claim result.starts_with("Worst case: ") == (conclude(study) is :some_overheat)
  claim (result == "Every rack is safe, whichever unit fails.")
    == (conclude(study) is :all_safe and room.supplies.size == 0)
  claim (result == "Every rack is safe, whichever unit or supply fails.")
    == (conclude(study) is :all_safe and room.supplies.size > 0)

  if worst_case(study) is some(worst) {
    rack = room.racks[worst.rack].name
    time = time_text(worst.time)
    words = words_for(room, worst.failed)
    "Worst case: {rack} overheats {words.before_time}{time}{words.after_time}."
  } else if conclude(study) is not :all_safe {
    "No rack overheated during the run, but some are undecided."
  } else if room.supplies.is_empty() {
    "Every rack is safe, whichever unit fails."
  } else {
    "Every rack is safe, whichever unit or supply fails."
  }
}

fn count_undecided(trial: Trial) -> Int {
  trial.findings.count(finding => finding.outcome.verdict is :still_warming | :may_warm_later)
}

fn summary(room: Room, trials: [Trial]) -> Text {
  var rows: List<List<Text>> = [
    ["Failed unit", "First to overheat", "After", "Overheat", "Undecided", "Safe"],
  ]
  for trial in trials {
    first = first_overheating(trial)
    rows.push([
      words_for(room, trial.failed).row,
      if first is some(found) { room.racks[found.rack].name } else { "-" },
      if first is some(found) { time_text(found.time) } else { "-" },
      "{trial.findings.count(finding => finding.outcome.verdict is :overheats(_))}",
      "{count_undecided(trial)}",
      "{trial.findings.count(finding => finding.outcome.verdict is :safe)}",
    ])
  }

  unicode.format_table(rows, [:left, :left, :right, :right, :right, :right])
}

fn rack_table(room: Room, trial: Trial) -> Text {
  var rows: List<List<Text>> = [["Rack", "Zone", "Limit", "Peak", "At end", "Result"]]
  for finding in trial.findings {
    rack = room.racks[finding.rack]
    rows.push([
      rack.name,
      room.zones[rack.zone].name,
      "{rack.limit}C",
      temperature_text(finding.outcome.peak),
      temperature_text(trial.at_end[rack.zone]),
      verdict_text(finding.outcome.verdict),
    ])
  }

  unicode.format_table(rows, [:left, :left, :right, :right, :right])
}

fn verdict_text(verdict: Verdict) -> Text {
  claim (result == "safe") == (verdict is :safe)
  claim result.starts_with("OVERHEATS") == (verdict is :overheats(_))

  match verdict {
    :overheats(crossing) if crossing.step == 0 => "OVERHEATS from the start"
    :overheats(crossing) => "OVERHEATS after {time_text(crossing.time)}"
    :still_warming => "undecided: still warming"
    :may_warm_later => "undecided: may warm later"
    :safe => "safe"
  }
}

// Rounds up, so that a peak reads as over the limit exactly when it is.
fn temperature_text(temperature: Temperature) -> Text {
  hundredths = ceil_div(temperature, degree / 100)
  sign = if hundredths < 0 { "-" } else { "" }
  "{sign}{hundredths.abs() / 100}.{Int(hundredths.abs() % 100).zero_pad(2)}C"
}

// Rounds down, so that nobody is told that they have longer than they do.
fn time_text(time: Duration) -> Text {
  hours = time / 1h
  minutes = time / 1m % 60
  seconds = time / 1s % 60
  if hours > 0 {
    "{hours}h {minutes.zero_pad(2)}m {seconds.zero_pad(2)}s"
  } else if minutes > 0 {
    "{minutes}m {seconds.zero_pad(2)}s"
  } else {
    "{seconds}s"
  }
}
