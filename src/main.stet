// The command line. Only this module reads or prints anything.
import cli
import io
import system
import ./report
import ./room_file
import ./study
import ./conclusion { Conclusion, conclude }

const exit_bad_input: u8 = 2
const exit_output_lost: u8 = 4

table exit_code(conclusion: Conclusion) -> u8 {
  :all_safe      => 0
  :some_overheat => 1
  :undecided     => 3
}

type RunLength = Duration
  where 1s <= it <= 720h and it % 1s == 0s, "must be whole seconds, from 1s to 720h"

// Fails each running unit and each supply in turn, and reports which racks overheat, and how soon.
data Options {
  file: cli.FileOrDash,      // the room file, or - for standard input
  duration: RunLength = 4h,  // how long to follow each failure, such as 90s, 30m or 12h
}

Options is cli.Cli { file as "FILE", duration as "--for TIME" }

fn report_error(code: u8, message: Str) -> u8 {
  io.report(code, "ride-through: {system.unquoted_line(message)}")
}

fn main() -> u8 {
  // What's studied is the room that was read, for as long as was asked.
  claim before study.run_trials(studied, seconds) {
    (any room_file.parse(_) returned parsed { parsed == studied })
      and any cli.read<Options>(_, _, _, _, _) returned asked { asked.duration == seconds * 1s }
  }

  // The report is of that study.
  claim before report.render(shown, found, duration) {
    any study.run_trials(studied, seconds) returned made {
      studied == shown and made == found and seconds * 1s == duration
    }
  }

  // Once there's a study, the exit code is its conclusion, unless the report was lost.
  claim every study.run_trials(_, _) returned found {
    result == 4
      or result == match conclude(found) {
        :all_safe => 0
        :some_overheat => 1
        :undecided => 3
      }
  }

  // No room is signed off unless every rack was safe with nothing failed.
  claim every study.run_trials(_, _) returned found {
    result != 0 or every finding in found.baseline().findings { finding.outcome.verdict is :safe }
  }

  // Nor unless every rack was safe after each supply failed.
  claim every study.run_trials(studied, _) returned found {
    result != 0 or every at in 0..studied.supplies.size {
      any trial in found.trials {
        (trial.failed is :supply(cut) and cut == at)
          and every finding in trial.findings { finding.outcome.verdict is :safe }
      }
    }
  }

  // No conclusion is given without its whole report. (--help ends the program inside `cli.read`.)
  claim if result is 0 | 1 | 3 {
    any report.render(_, _, _) returned text { io.printed() == text.bytes }
  }

  options = cli.read<Options>("ride-through") catch e { return cli.report(e) }
  name = options.file.text()
  bytes = io.reader_or_stdin(options.file.path()).read_all() catch e {
    return report_error(exit_bad_input, "{e}")
  }

  text = bytes.utf8() else return report_error(exit_bad_input, "{name}: the file isn't UTF-8")
  room = room_file.parse(text) catch mistake {
    place = if mistake.line is some(line) { "{name}:{line}" } else { "{name}" }
    return report_error(exit_bad_input, "{place}: {mistake.message}")
  }

  finished = study.run_trials(room, options.duration.seconds()) catch too_little {
    problem = "zone {too_little.zone} has too little mass for its airflow"
    return report_error(exit_bad_input, "{name}: {problem}: it needs 0.12kJ/K for each m3/s")
  }

  io.with_stdout(add => add(report.render(room, finished, options.duration))) catch e {
    return report_error(exit_output_lost, "the report is incomplete: {e}")
  }

  exit_code(conclude(finished))
}
