// Steps a model from the failure to the end of the run, and watches the racks' inlets.
import ./heat
import ./model { Heat, Inlet, Model }
import ./physics

// An inlet was first over its limit after `step` steps. It crossed at `time`, inside the last one.
pub data Crossing { step: Int, time: Duration }

pub data Run {
  crossings: List<Crossing?>,  // One for each inlet. The other lists have an item for each zone.
  peaks: List<Heat>,
  before_last_step: List<Heat>,
  at_end: List<Heat>,
}

// Whether `crossing` is the first of the first `steps` steps to end over the limit, if any does.
pub spec fn is_first_crossing(model: Model, inlet: Inlet, steps: Int, crossing: Crossing?) -> Bool {
  match crossing {
    none => every step in 0..=steps { not physics.is_over_limit(model, inlet, step) }
    some(first) => 0 <= first.step <= steps
      and physics.is_over_limit(model, inlet, first.step)
      and every step in 0..first.step { not physics.is_over_limit(model, inlet, step) }
  }
}

pub fn simulate(model: Model, inlets: [Inlet], steps: Int) -> Run {
  require steps >= 1, inlets.all(inlet => inlet.zone < model.zones.size)
  claim result.at_end == physics.heats_after(model, steps)
  claim result.before_last_step == physics.heats_after(model, steps - 1)
  claim result.crossings.size == inlets.size
  claim every at, inlet in inlets { is_first_crossing(model, inlet, steps, result.crossings[at]) }

  var heats = model.zones.map(zone => zone.start * zone.mass)
  var before = copy heats, peaks = copy heats
  limits = inlets.map(inlet => inlet.limit * model.zones[inlet.zone].mass)
  var crossings = List<Crossing?>()
  for at, inlet in inlets {
    starts_over = heats[inlet.zone] > limits[at]
    crossings.push(if starts_over { Crossing { step: 0, time: 0s } } else { none })
  }

  for step in 0..steps {
    next = heat.after_step(model, step, heats)
    before = replace(edit heats, next)
    for at, held in heats { peaks[at] = max(peaks[at], held) }
    for at, inlet in inlets {
      if heats[inlet.zone] > limits[at] and crossings[at] is none {
        time = crossing_time(model, step, before[inlet.zone], limits[at], heats[inlet.zone])
        crossings[at] = Crossing { step: step + 1, time }
      }
    }
  }

  Run { crossings, peaks, before_last_step: before, at_end: heats }
}

// Heat changes at a steady rate during a step. Finding the moment puts two racks in the right order
// even if they cross in the same step.
fn crossing_time(model: Model, step: Int, before: Heat, limit: Heat, after: Heat) -> Duration {
  require before <= limit < after

  millionths_of_step = Int((limit - before) * 1_000_000 / (after - before))
  (step * 1_000_000 + millionths_of_step) / model.steps_per_second * 1us
}
