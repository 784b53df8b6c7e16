// Follows the room with nothing failed, and then with each running unit and each supply failed in
// turn, and puts the racks in the order they overheat.
import cores
import ./model { Failed, Inlet, Model, Temperature, temperature_of }
import ./physics
import ./room { Rack, Room }
import ./verdict { Outcome, Verdict }

// `rack` is a position in the room.
pub data Finding { rack: Size, outcome: Outcome }

// One run of the room.
pub type Trial {
  pub readonly failed: Failed,
  pub readonly findings: List<Finding>,
  pub readonly at_end: List<Temperature>,  // Each zone's last temperature, and so its racks' too.
}
  claim is_worst_first(@findings)

// Every run of the room. The first is the baseline, the only one in which nothing fails.
pub type Study { pub readonly trials: List<Trial> }
  claim @trials.size > 0
  claim every at, trial in @trials { (trial.failed is :nothing) == (at == 0) }

pub fn Study.baseline(self) -> read Trial { @trials[0] }

// Racks that overheat come first, soonest at the top, and the safe ones come last. Racks that tie
// stay in the order of the file.
spec fn belongs_above(above: Finding, below: Finding) -> Bool {
  is_earlier_in_file = above.rack < below.rack
  match (above.outcome.verdict, below.outcome.verdict) {
    (:overheats(sooner), :overheats(later)) if sooner.time != later.time => sooner.time < later.time
    (:overheats(sooner), :overheats(later)) if sooner.step != later.step => sooner.step < later.step
    (:overheats(_), :overheats(_)) => is_earlier_in_file
    (:overheats(_), _) => true
    (:still_warming, :may_warm_later | :safe) | (:may_warm_later, :safe) => true
    (same, other) => same == other and is_earlier_in_file
  }
}

spec fn is_worst_first(findings: [Finding]) -> Bool {
  every below in 0..findings.size {
    every above in 0..below { belongs_above(findings[above], findings[below]) }
  }
}

// Whether, at the pace of its last step, the inlet would gain under a ten-thousandth of a degree in
// an hour. That's 100,000 billionths.
spec fn is_too_slow_to_notice(model: Model, inlet: Inlet, steps: Int) -> Bool {
  zone = model.zones.get(inlet.zone) else return false
  gain =
    physics.heat_after(model, inlet.zone, steps) - physics.heat_after(model, inlet.zone, steps - 1)
  gain * model.steps_per_second * 3600 < 100_000 * zone.mass
}

// Whether `outcome` is what happens to `rack`, in its own zone and against its own limit, in a run
// of `seconds`.
spec fn is_outcome_of(outcome: Outcome, rack: Rack, model: Model, seconds: Int) -> Bool {
  inlet = Inlet { zone: rack.zone, limit: rack.limit.units * 10_000_000 }
  steps = seconds * model.steps_per_second
  verdict.is_true_of(outcome.verdict, model, inlet, steps)
    and verdict.is_peak_of(outcome.peak, model, inlet, steps)
    and (outcome.verdict is not :safe or verdict.is_never_over_limit(model, inlet))
    and (outcome.verdict is not :safe or is_too_slow_to_notice(model, inlet, steps))
}

// Whether `trial` has each of the racks once, with its true outcome, and each zone's true end.
spec fn is_trial_of(trial: Trial, racks: [Rack], model: Model, seconds: Int) -> Bool {
  verdict.are_last_temperatures(trial.at_end, model, seconds * model.steps_per_second)
    and trial.findings.size == racks.size
    and (every rack in 0..racks.size {
      any finding in trial.findings { finding.rack == rack }
    })
    and every finding in trial.findings {
      finding.rack < racks.size
        and is_outcome_of(finding.outcome, racks[finding.rack], model, seconds)
    }
}

pub fn run_trials(room: Room, seconds: Int) -> Study {
  // After the baseline, each running unit is failed once, in the order of the file, and no standby.
  claim if succeeds {
    result.trials.size > room.supplies.size
      and result.trials[1..result.trials.size - room.supplies.size].map(
        trial => if trial.failed is :unit(unit) { Int(unit) } else { -1 }
      ) == range_list(0, room.units.size).filter(at => room.units[at].duty is :running(_))
  }

  // The last trials fail each supply once, in the order of the file.
  claim if succeeds {
    every at in 0..room.supplies.size {
      result.trials[result.trials.size - room.supplies.size + at].failed is :supply(supply)
        and supply == at
    }
  }

  claim if succeeds {
    every trial in result.trials {
      trial.failed.is_in(room)
        and is_trial_of(trial, room.racks, Model.for_trial(room, trial.failed), seconds)
    }
  }

  var to_fail: List<Failed> = [:nothing]
  for at, unit in room.units {
    invariant to_fail[1..].map(failed => if failed is :unit(position) { Int(position) } else { -1 })
      == range_list(0, at).filter(i => room.units[i].duty is :running(_))

    if unit.duty is :running(_) { to_fail.push(:unit(at)) }
  }

  for at in 0..room.supplies.size { to_fail.push(:supply(at)) }

  // The supplies come last, in order. Saying so spares the prover a long search.
  prove every at in 0..room.supplies.size {
    to_fail[to_fail.size - room.supplies.size + at] is :supply(supply) and supply == at
  }

  Study { trials: cores.map(to_fail, failed => run_trial(room, failed, seconds)) }
}

fn run_trial(room: Room, failed: Failed, seconds: Int) -> Trial {
  require failed.is_in(room)
  claim if succeeds {
    is_trial_of(result, room.racks, Model.for_trial(room, failed), seconds)
  }

  claim if succeeds { result.failed == failed and is_worst_first(result.findings) }
  claim fails == model.has_too_little_mass(room)

  simulated = Model.for_trial(room, failed)
  inlets = room.racks.map(rack => Inlet { zone: rack.zone, limit: temperature_of(rack.limit) })
  judged = verdict.judge(simulated, inlets, seconds * simulated.steps_per_second)
  Trial { failed, findings: worst_first(judged.outcomes), at_end: judged.at_end }
}

fn worst_first(outcomes: [Outcome]) -> List<Finding> {
  claim is_worst_first(result)
  claim result.size == outcomes.size
  claim every rack, outcome in outcomes { result.has(Finding { rack, outcome }) }
  claim every finding in result {
    finding.rack < outcomes.size and finding.outcome == outcomes[finding.rack]
  }

  var findings = List.filled_by(outcomes.size, rack => Finding { rack, outcome: outcomes[rack] })
  findings.sort_by(finding => rank(finding.outcome.verdict))
  findings
}

// The step puts a rack that starts over its limit above one that starts exactly at it.
fn rank(verdict: Verdict) -> (Int, Duration, Int) {
  match verdict {
    :overheats(crossing) => (0, crossing.time, crossing.step)
    :still_warming => (1, 0s, 0)
    :may_warm_later => (2, 0s, 0)
    :safe => (3, 0s, 0)
  }
}
