// Decides what may be said of each rack in one trial.
import ./ceiling
import ./heat
import ./model { Inlet, Model, Power, Temperature, total_conductance }
import ./physics
import ./run { Crossing }

pub type Verdict =
  | overheats(Crossing)
  | still_warming
  | may_warm_later  // It isn't warming now, but nothing rules out that it overheats later.
  | safe

pub data Outcome { verdict: Verdict, peak: Temperature }

// An outcome for each inlet, and the last temperature of each zone, even one that has no inlet.
pub data Judgment { outcomes: List<Outcome>, at_end: List<Temperature> }

// Temperatures are rounded, so a zone that has leveled off goes on flickering by a billionth of a
// degree, as do its neighbors. This is the most that it can gain by that. Any more is warming.
fn flicker(model: Model, zone: Int) -> Power { 2 * total_conductance(model.links, zone) }

// The search for ceilings takes a small share of the run's time, and goes further in a longer run.
fn search_rounds(steps: Int) -> Int { max(steps / 10, 10_000) }

// What each verdict promises about the inlet.
pub spec fn is_true_of(verdict: Verdict, model: Model, inlet: Inlet, steps: Int) -> Bool {
  gain = (physics.heats_after(model, steps).get(inlet.zone) else 0)
    - (physics.heats_after(model, steps - 1).get(inlet.zone) else 0)
  is_warming = gain > 2 * physics.conductance(model.links, inlet.zone)
  never_crossed = run.is_first_crossing(model, inlet, steps, none)
  match verdict {
    :overheats(crossing) => run.is_first_crossing(model, inlet, steps, crossing)
    :still_warming => never_crossed and is_warming
    :may_warm_later | :safe => never_crossed and not is_warming
  }
}

// Whether `peak` is the highest temperature of the inlet's zone.
pub spec fn is_peak_of(peak: Temperature, model: Model, inlet: Inlet, steps: Int) -> Bool {
  zone = model.zones.get(inlet.zone) else return false
  peak == physics.temperature(zone, physics.peak_heat(model, inlet.zone, steps))
}

// Whether `at_end` has the last temperature of every zone.
pub spec fn are_last_temperatures(at_end: [Temperature], model: Model, steps: Int) -> Bool {
  at_end.size == model.zones.size and every at, zone in model.zones {
    at_end[at] == physics.temperature(zone, physics.heat_after(model, at, steps))
  }
}

pub spec fn is_never_over_limit(model: Model, inlet: Inlet) -> Bool {
  every step: Int {
    if step >= 0 { not physics.is_over_limit(model, inlet, step) }
  }
}

pub fn judge(model: Model, inlets: [Inlet], steps: Int) -> Judgment {
  require steps >= 1, inlets.all(inlet => inlet.zone < model.zones.size)
  claim result.outcomes.size == inlets.size
  claim every at, inlet in inlets { is_true_of(result.outcomes[at].verdict, model, inlet, steps) }
  claim every at, inlet in inlets { is_peak_of(result.outcomes[at].peak, model, inlet, steps) }
  claim are_last_temperatures(result.at_end, model, steps)

  // A peak never contradicts the verdict beside it.
  claim every at, inlet in inlets {
    (result.outcomes[at].peak > inlet.limit) == (result.outcomes[at].verdict is :overheats(_))
  }

  // A rack that's called safe is never over its limit, however long the run had been.
  claim every at, inlet in inlets {
    if result.outcomes[at].verdict is :safe { is_never_over_limit(model, inlet) }
  }

  finished = run.simulate(model, inlets, steps)
  ceilings = ceiling.find(model, steps, finished.last_heats, search_rounds(steps))
  peaks = heat.temperatures(model.zones, finished.peak_heats)
  var outcomes = List<Outcome>()
  for at, inlet in inlets {
    zone = inlet.zone
    last_gain = finished.last_heats[zone] - finished.heats_before_last_step[zone]
    verdict = if finished.crossings[at] is some(crossing) {
      Verdict.overheats(crossing)
    } else if last_gain > flicker(model, zone) {
      Verdict.still_warming
    } else if ceilings[zone] is some(highest) and highest <= inlet.limit {
      Verdict.safe
    } else {
      Verdict.may_warm_later
    }

    outcomes.push(Outcome { verdict, peak: peaks[zone] })
  }

  Judgment { outcomes, at_end: heat.temperatures(model.zones, finished.last_heats) }
}
