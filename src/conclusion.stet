// Decides what a study comes to: whether the room is safe, and which crossing is the worst.
import ./model { Failed }
import ./study { Study, Trial }

pub type Conclusion = some_overheat | undecided | all_safe

pub fn conclude(study: Study) -> Conclusion {
  claim (result is :all_safe) == every trial in study.trials {
    every finding in trial.findings { finding.outcome.verdict is :safe }
  }

  claim (result is :some_overheat) == any trial in study.trials {
    any finding in trial.findings { finding.outcome.verdict is :overheats(_) }
  }

  if study.trials.any(
    trial => trial.findings.any(finding => finding.outcome.verdict is :overheats(_))
  ) {
    :some_overheat
  } else if study.trials.all(is_all_safe) {
    :all_safe
  } else {
    :undecided
  }
}

pub fn is_all_safe(trial: Trial) -> Bool {
  trial.findings.all(finding => finding.outcome.verdict is :safe)
}

pub data Overheating { failed: Failed, rack: Size, time: Duration }

// Whether `found` is one of the trial's crossings, with its own failed unit, rack and time.
spec fn happens_in(found: Overheating, trial: Trial) -> Bool {
  found.failed == trial.failed and any finding in trial.findings {
    finding.rack == found.rack
      and finding.outcome.verdict is :overheats(crossing)
      and crossing.time == found.time
  }
}

// Whether no rack overheats sooner than `found`, or at all if that's none.
spec fn has_nothing_sooner(trial: Trial, found: Overheating?) -> Bool {
  every finding in trial.findings {
    if finding.outcome.verdict is :overheats(crossing) {
      found is some(first) and first.time <= crossing.time
    }
  }
}

pub fn first_overheating(trial: Trial) -> Overheating? {
  claim if result is some(first) { happens_in(first, trial) }
  claim has_nothing_sooner(trial, result)

  first = try trial.findings.first()
  :overheats(crossing) = first.outcome.verdict else return none
  Overheating { failed: trial.failed, rack: first.rack, time: crossing.time }
}

pub fn worst_case(study: Study) -> Overheating? {
  claim if result is some(worst) {
    any trial in study.trials { happens_in(worst, trial) }
  }

  claim every trial in study.trials { has_nothing_sooner(trial, result) }

  // No unit or supply is blamed if a rack overheats as soon with nothing failed.
  claim if result is some(worst) and worst.failed is not :nothing {
    every finding in study.baseline().findings {
      if finding.outcome.verdict is :overheats(crossing) { worst.time < crossing.time }
    }
  }

  // A tie goes to the earlier trial.
  claim if result is some(worst) {
    any at, trial in study.trials {
      happens_in(worst, trial) and every earlier in 0..at {
        every finding in study.trials[earlier].findings {
          if finding.outcome.verdict is :overheats(crossing) { worst.time < crossing.time }
        }
      }
    }
  }

  // Trials in which nothing overheats rank last. The baseline is first, and so wins any tie.
  firsts = study.trials.map(first_overheating)
  at = try firsts.find_min_by(first => (first is none, first?.time else 0s))
  firsts[at]
}
