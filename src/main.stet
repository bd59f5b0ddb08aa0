must not panic

import cli
import io
import system
import ./listing
import ./names { Name }
import ./zone

// Prints a DNS zone file's records one to a line, sorted, and with full names, TTLs and classes.
data Options {
  file: cli.FileOrDash?,  // the zone file, or standard input if there's none
  origin: Text?,          // the origin until the file sets one, with or without its final dot
}

Options is cli.Cli { file as "FILE", origin as "--origin NAME" }

const mistake_code: u8 = 1
const unreadable_code: u8 = 2
const output_lost_code: u8 = 3

fn normalize(input: [u8], origin: Name?) -> List<u8> { listing.render(zone.read(input, origin)) }

fn parse_origin(text: Text?) -> Name? {
  names.parse(system.raw_name_bytes(try text), names.root()) catch problem {
    fail cli.invalid("zonenorm", "--origin: {system.unquoted_line(problem.message)}")
  }
}

fn report(code: u8, message: Str) -> u8 {
  io.report(code, "zonenorm: {system.unquoted_line(message)}")
}

fn main() -> u8 {
  options = cli.read<Options>("zonenorm") catch e { return cli.report(e) }
  origin = parse_origin(options.origin) catch e { return cli.report(e) }
  input = io.reader_or_stdin(options.file?.path()).read_all() catch e {
    return report(unreadable_code, "{e}")
  }

  output = normalize(input, origin) catch mistake {
    source = options.file?.file()?.text() else "<stdin>"
    return report(mistake_code, "{source}:{mistake.line}: {mistake.description()}")
  }

  io.with_stdout(add => add(output)) catch e {
    return report(output_lost_code, "the output is incomplete: {e}")
  }

  0
}
