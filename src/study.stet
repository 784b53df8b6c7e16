// Fails each running unit in turn, and puts the racks in the order they overheat.
import cores
import ./model { Inlet, Model, temperature_of }
import ./room { Room }
import ./verdict { Outcome, Verdict }

// `rack` and `unit` are positions in the room.
pub data Finding { rack: Size, outcome: Outcome }
pub data Failure { unit: Size, findings: List<Finding> }

pub fn fail_each_unit(room: Room, seconds: Int) -> List<Failure> {
  var running = List<Size>()
  for at, unit in room.units {
    if unit.duty is :running { running.push(at) }
  }

  cores.map(running, unit => Failure { unit, findings: fail_unit(room, unit, seconds) })
}

fn fail_unit(room: Room, unit: Size, seconds: Int) -> List<Finding> {
  failed = Model.after_failure(room, unit)
  inlets = room.racks.map(rack => Inlet { zone: rack.zone, limit: temperature_of(rack.limit) })
  worst_first(verdict.judge(failed, inlets, seconds * failed.steps_per_second))
}

// Racks that tie stay in the order of the file.
fn worst_first(outcomes: [Outcome]) -> List<Finding> {
  claim result.size == outcomes.size
  claim every rack, outcome in outcomes { result.has(Finding { rack, outcome }) }

  // Only a rack that overheats as soon or sooner is listed above one that overheats.
  claim every below in 0..result.size {
    every above in 0..below {
      if result[below].outcome.verdict is :overheats(later) {
        result[above].outcome.verdict is :overheats(sooner) and sooner.time <= later.time
      }
    }
  }

  var findings = List.filled_by(outcomes.size, rack => Finding { rack, outcome: outcomes[rack] })
  findings.sort_by(finding => rank(finding.outcome.verdict))
  findings
}

// The step puts a rack that starts over its limit above one that starts exactly at it.
fn rank(verdict: Verdict) -> (Int, Duration, Int) {
  match verdict {
    :overheats(crossing) => (0, crossing.time, crossing.step)
    :still_warming => (1, 0s, 0)
    :not_shown_safe => (2, 0s, 0)
    :safe => (3, 0s, 0)
  }
}
