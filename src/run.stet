// Steps a model from the start of a run to its end, and watches the racks' inlets.
import ./heat
import ./model { Heat, Inlet, Model }
import ./physics

// An inlet was first over its limit after `step` steps. It crossed at `time`, inside the last one.
pub data Crossing { step: Int, time: Duration }

pub data Run {
  crossings: List<Crossing?>,  // One for each inlet. The other lists have an item for each zone.
  peak_heats: List<Heat>,
  heats_before_last_step: List<Heat>,
  last_heats: List<Heat>,
}

// Whether `time` is the moment, rounded down to a microsecond, at which heat reaches `limit` as it
// rises steadily from `before` to `after` in the step that follows the first `steps`.
spec fn is_moment_of(
  time: Duration,
  steps_per_second: Int,
  steps: Int,
  before: Int,
  limit: Int,
  after: Int,
) -> Bool {
  rise = after - before
  time.micros() * steps_per_second * rise
    <= (steps * rise + limit - before) * 1_000_000
    < (time.micros() + 1) * steps_per_second * rise
}

spec fn is_timed_right(model: Model, inlet: Inlet, crossing: Crossing) -> Bool {
  zone = model.zones.get(inlet.zone) else return false
  if crossing.step == 0 { return crossing.time == 0s }
  before = physics.heat_after(model, inlet.zone, crossing.step - 1)
  after = physics.heat_after(model, inlet.zone, crossing.step)
  is_moment_of(
    crossing.time,
    model.steps_per_second,
    crossing.step - 1,
    before,
    inlet.limit * zone.mass,
    after,
  )
}

// Whether `crossing` is the first of the first `steps` steps to end over the limit, if any does,
// and has the moment in that step when the limit was reached.
pub spec fn is_first_crossing(model: Model, inlet: Inlet, steps: Int, crossing: Crossing?) -> Bool {
  match crossing {
    none => every step in 0..=steps { not physics.is_over_limit(model, inlet, step) }
    some(first) => 0 <= first.step <= steps
      and physics.is_over_limit(model, inlet, first.step)
      and is_timed_right(model, inlet, first)
      and every step in 0..first.step { not physics.is_over_limit(model, inlet, step) }
  }
}

// Nobody is told that they have longer than they do: the rack is within its limit after every step
// that has ended by the crossing's time. And that time is no earlier than the last such step's end,
// but for rounding.
//
// Nothing calls this, and no other proof needs it. It stands alone as a promise to the user, and
// would fail if `is_first_crossing` ever allowed a time that's too late.
pub proof fn is_within_limit_until_crossing(
  model: Model,
  inlet: Inlet,
  steps: Int,
  crossing: Crossing,
) {
  require is_first_crossing(model, inlet, steps, crossing), crossing.step > 0
  claim every step in 0..=steps {
    if step * 1_000_000 <= crossing.time.micros() * model.steps_per_second {
      not physics.is_over_limit(model, inlet, step)
    }
  }

  claim (crossing.step - 1) * 1_000_000 < (crossing.time.micros() + 1) * model.steps_per_second
}

pub fn simulate(model: Model, inlets: [Inlet], steps: Int) -> Run {
  require steps >= 1, inlets.all(inlet => inlet.zone < model.zones.size)
  claim result.last_heats == physics.heats_after(model, steps)
  claim result.heats_before_last_step == physics.heats_after(model, steps - 1)
  claim result.peak_heats.size == model.zones.size
  claim every zone, peak in result.peak_heats { peak == physics.peak_heat(model, zone, steps) }
  claim result.crossings.size == inlets.size
  claim every at, inlet in inlets { is_first_crossing(model, inlet, steps, result.crossings[at]) }

  var heats = model.zones.map(zone => zone.start * zone.mass)
  var before = copy heats, peaks = copy heats
  limits = inlets.map(inlet => inlet.limit * model.zones[inlet.zone].mass)
  var crossings = List<Crossing?>()
  for at, inlet in inlets {
    invariant crossings.size == at
    invariant every i in 0..at { is_first_crossing(model, inlets[i], 0, crossings[i]) }

    starts_over = heats[inlet.zone] > limits[at]
    crossings.push(if starts_over { Crossing { step: 0, time: 0s } } else { none })
  }

  var alarms = lowest_limits_left(heats.size, inlets, limits, crossings)
  for step in 0..steps {
    invariant heats == physics.heats_after(model, step)
    invariant if step > 0 { before == physics.heats_after(model, step - 1) }

    // The peaks and the first crossings are those of the steps so far.
    invariant peaks.size == heats.size
    invariant every zone, peak in peaks { peak == physics.peak_heat(model, zone, step) }
    invariant crossings.size == inlets.size and alarms.size == heats.size
    invariant every i, inlet in inlets { is_first_crossing(model, inlet, step, crossings[i]) }
    invariant every i, inlet in inlets {
      if crossings[i] is none { alarms[inlet.zone] <= limits[i] }
    }

    next = heat.after_step(model, step, heats)
    before = replace(edit heats, next)
    var is_alarmed = false
    for at, held in heats {
      invariant is_alarmed or every i in 0..at { heats[i] <= alarms[i] }
      invariant peaks.size == heats.size
      invariant every i in 0..at { peaks[i] == physics.peak_heat(model, i, step + 1) }
      invariant every i in at..peaks.size { peaks[i] == physics.peak_heat(model, i, step) }

      peaks[at] = max(peaks[at], held)
      if held > alarms[at] { is_alarmed = true }
    }

    // There are many more racks than zones, so they're only looked at when one has crossed.
    if not is_alarmed { continue }
    for at, inlet in inlets {
      invariant every i in 0..at { is_first_crossing(model, inlets[i], step + 1, crossings[i]) }
      invariant every i in at..inlets.size {
        is_first_crossing(model, inlets[i], step, crossings[i])
      }

      if heats[inlet.zone] > limits[at] and crossings[at] is none {
        time = crossing_time(model, step, before[inlet.zone], limits[at], heats[inlet.zone])
        crossings[at] = Crossing { step: step + 1, time }
      }
    }

    alarms = lowest_limits_left(heats.size, inlets, limits, crossings)
  }

  Run { crossings, peak_heats: peaks, heats_before_last_step: before, last_heats: heats }
}

// Returns each zone's lowest limit that hasn't been crossed yet.
fn lowest_limits_left(
  zone_count: Size,
  inlets: [Inlet],
  limits: [Heat],
  crossings: [Crossing?],
) -> List<Heat> {
  require limits.size == inlets.size, crossings.size == inlets.size
  require inlets.all(inlet => inlet.zone < zone_count)
  claim result.size == zone_count
  claim every at, inlet in inlets {
    if crossings[at] is none { result[inlet.zone] <= limits[at] }
  }

  var lowest = List.filled(zone_count, i128.max_value())
  for at, inlet in inlets {
    if crossings[at] is none { lowest[inlet.zone] = min(lowest[inlet.zone], limits[at]) }
  }

  lowest
}

// Heat changes at a steady rate during a step. Finding the moment puts two racks in the right order
// even if they cross in the same step.
fn crossing_time(model: Model, step: Int, before: Heat, limit: Heat, after: Heat) -> Duration {
  require step >= 0, before <= limit < after
  claim is_moment_of(result, model.steps_per_second, step, before, limit, after)

  millionths_of_step = Int((limit - before) * 1_000_000 / (after - before))
  (step * 1_000_000 + millionths_of_step) / model.steps_per_second * 1us
}
