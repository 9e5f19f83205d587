// Prints the report, and says so if any of it was lost.
import io

pub data ReportLost { cause: io.Error }

pub fn print_lines(lines: [Text]) {
  claim if succeeds { io.printed() == as_printed(lines) }

  // Unlike with_stdout, this returns from a closed pipe, so a save that's under way can tidy up.
  output = lines.flat_map(line => copy "{line}\n".bytes)
  io.write_stdout(output) catch cause { fail ReportLost { cause } }
}

pub spec fn as_printed(lines: [Text]) -> [u8] { lines.flat_map(line => "{line}\n".bytes) }
