// The command line. Only this module reads or prints anything.
import cli
import io
import system
import ./room_file

const exit_bad_input: u8 = 2
const exit_output_lost: u8 = 4

// Fails each running cooling unit in turn, and reports which racks overheat first, and how soon.
data Options {
  file: cli.FileOrDash,  // the room file, or - for standard input
}

Options is cli.Cli { file as "FILE" }

fn report_error(exit_code: u8, message: Str) -> u8 {
  io.report(exit_code, "ride-through: {system.unquoted_line(message)}")
}

fn main() -> u8 {
  options = cli.read<Options>("ride-through") catch e { return cli.report(e) }
  name = options.file.text()
  bytes = io.reader_or_stdin(options.file.path()).read_all() catch e {
    return report_error(exit_bad_input, "{e}")
  }

  text = bytes.utf8() else return report_error(exit_bad_input, "{name}: the file isn't UTF-8")
  room = room_file.parse(text) catch mistake {
    place = if mistake.line is some(line) { "{name}:{line}" } else { "{name}" }
    return report_error(exit_bad_input, "{place}: {mistake.message}")
  }

  io.with_stdout(add => add("{room.racks.size.with_noun("rack", "racks")}\n")) catch e {
    return report_error(exit_output_lost, "the report is incomplete: {e}")
  }

  0
}
