must not panic

import cli
import io
import system
import ./lexer
import ./listing
import ./names { Name }
import ./record_types { RecordType }
import ./records { Form }
import ./type_lists
import ./zone

// Prints a DNS zone file's records one to a line, sorted, and with full names, TTLs and classes.
data Options {
  file: cli.FileOrDash?,  // the zone file, or standard input if there's none
  origin: Text?,          // the origin until the file sets one, with or without its final dot
  generic: Bool,          // print every type and its data in the generic form of RFC 3597
  skip: List<Text>,       // leave out the records of these types, as in RRSIG,NSEC,TYPE731
}

Options is cli.Cli {
  file as "FILE", origin as "--origin NAME", skip as "--skip TYPES"
}

const mistake_code: u8 = 1
const unreadable_code: u8 = 2
const output_lost_code: u8 = 3

// Turns a zone file into the whole output. It's public for the sake of the tests in tests/.
pub fn normalize(
  input: [u8],
  origin: Name?,
  form: Form,
  skipped: Set<RecordType> = Set(),
) -> List<u8> {
  // A file is only refused if it breaks a rule, and otherwise the output has just its records.
  spec records = zone.records_in(input, origin, skipped)
  claim fails == (records is none)
  claim if succeeds and records is some(found) {
    every other_origin: Name? { listing.lists_each_once(result, other_origin, found) }
  }

  // No record of a skipped type is printed.
  claim if succeeds {
    zone.records_in(result, none, Set()) is some(printed)
      and every record in printed { not skipped.has(record.record_type) }
  }

  // A file in which a crash has left zero bytes never passes as sound, wherever they are.
  claim if input.has(0) { fails }

  claim never panics
  claim terminates

  found = zone.read(input, origin, skipped)
  proof zone.accepted_records_are_valid(lexer.statements_in(input) else [], origin, skipped)
  proof zone.classes_are_never_mixed(lexer.statements_in(input) else [], origin, skipped)
  output = listing.render(found, form)
  prove every other_origin: Name? { listing.lists_each_once(output, other_origin, found) } by {
    listing.output_has_each_record_once(found, form, other_origin)
  }

  output
}

// Two files with the same records give the same output, however they are ordered or spelled.
pub proof fn only_the_records_matter(
  a: [u8],
  a_origin: Name?,
  a_skipped: Set<RecordType>,
  b: [u8],
  b_origin: Name?,
  b_skipped: Set<RecordType>,
  form: Form,
) {
  require zone.records_in(a, a_origin, a_skipped) is some(first)
    and zone.records_in(b, b_origin, b_skipped) is some(second)
    and (every record in first { second.has(record) })
    and (every record in second { first.has(record) })
  claim normalize(a, a_origin, form, a_skipped) == normalize(b, b_origin, form, b_skipped)

  listing.order_is_ignored(
    zone.read(a, a_origin, a_skipped),
    zone.read(b, b_origin, b_skipped),
    form,
  )
}

// Normalizing the output again is never refused, even with another --origin or with fewer types
// skipped, and gives just what the input itself would. So a second run in the same form changes
// nothing, and a plain run on the output of --generic gives the plain output.
pub proof fn a_second_run_changes_nothing(
  input: [u8],
  origin: Name?,
  form: Form,
  skipped: Set<RecordType>,
  other_origin: Name?,
  other_form: Form,
  fewer: Set<RecordType>,
) {
  require zone.records_in(input, origin, skipped) is not none
  require every record_type in fewer { skipped.has(record_type) }

  spec output = normalize(input, origin, form, skipped)
  claim normalize(output, other_origin, other_form, fewer)
    == normalize(input, origin, other_form, skipped)

  // The output is itself a file with the same records as the input.
  prove listing.lists_each_once(
    output,
    other_origin,
    zone.records_in(input, origin, skipped) else [],
  )
  zone.skipping_changes_no_other_record(output, other_origin, Set(), fewer)
  only_the_records_matter(input, origin, skipped, output, other_origin, fewer, other_form)
}

fn parse_origin(text: Text?) -> Name? {
  name = system.raw_name_bytes(try text)
  names.parse(name, names.root()) catch problem {
    message = problem.description_for_option(name)
    fail cli.invalid("zonenorm", "--origin: {system.unquoted_line(message)}")
  }
}

fn parse_skipped(lists: [Text]) -> Set<RecordType> {
  type_lists.parse(lists) catch bad {
    message = if bad.text.is_empty() {
      "the list can't be empty, or have an empty item"
    } else {
      "'{bad.text}': expected a type's name, or TYPE1 to TYPE65535"
    }

    fail cli.invalid("zonenorm", "--skip: {system.unquoted_line(message)}")
  }
}

fn log_line(message: Str) -> LogLine { "zonenorm: {system.unquoted_line(message)}" }

fn report(code: u8, message: Str) -> u8 { io.report(code, log_line(message)) }

fn at_line(source: Str, line: Int, message: Str) -> Text { "{source}:{line}: {message}" }

// Whole files can end this way too, so it isn't a mistake.
fn warn_if_cut_off(source: Str, input: [u8]) {
  if input.is_empty() or input.last() == '\n' { return }
  warning = "warning: no final line ending, so the file may be cut off"
  Log.line(log_line(at_line(source, lexer.line_at(input, input.size - 1), warning)))
}

// Returns the exit code.
fn print(output: [u8]) -> u8 {
  io.with_stdout(add => add(output)) catch e {
    return report(output_lost_code, "the output is incomplete: {e}")
  }

  0
}

fn help_text(request: cli.Error) -> Text {
  request.help.map(line => "{line.unquoted()}\n").join("")
}

fn main() -> u8 {
  // All of the input is normalized, once, with the origin, form and types that were given.
  claim normalize.calls.size <= 1
  claim before normalize(input, origin, form, skipped) {
    (any io.Reader.read_all(_, _) returned all { all == input })
      and (any parse_origin(_) returned given { given == origin })
      and (any cli.read<Options>(_) returned given { given.generic == (form == :generic) })
      and (any type_lists.parse(lists) returned given {
        given == skipped and any cli.read<Options>(_) returned options { options.skip == lists }
      })
  }

  // A file that's refused prints nothing, and a run that succeeds prints just the normalized zone.
  claim if normalize failed _ {
    result == 1 and io.printed() is some(printed) and printed.size == 0
  }

  claim if result == 0 {
    every normalize(_, _, _, _) returned output { io.printed() == output }
  }

  // Only a request for help succeeds without that.
  claim if result == 0 {
    normalize returned _ or any cli.read<Options>(_) failed stop { stop.reason == :help }
  }

  // A good file isn't turned away, and its run only fails if the output can't be written.
  claim (result == 1) == (normalize failed _)
  claim after io.Reader.read_all(_, _) returned _ { normalize called }
  claim result == 0 or not (normalize returned _) or io.with_stdout failed _

  // Whatever is printed, the code is 3 if it can't be written. Console doesn't report a loss.
  claim (result == 3) == (io.with_stdout failed _)
  claim Console.print never called and Console.line never called

  options = cli.read<Options>("zonenorm", prints_help: false) catch e {
    return if e.reason == :help { print(help_text(e)) } else { cli.report(e) }
  }

  origin = parse_origin(options.origin) catch e { return cli.report(e) }
  skipped = parse_skipped(options.skip) catch e { return cli.report(e) }
  input = io.reader_or_stdin(options.file?.path()).read_all() catch e {
    return report(unreadable_code, "{e}")
  }

  source = options.file?.file()?.text() else "<stdin>"
  form: Form = if options.generic { :generic } else { :own }
  output = normalize(input, origin, form, skipped) catch mistake {
    return report(mistake_code, at_line(source, mistake.line, mistake.description()))
  }

  warn_if_cut_off(source, input)
  print(output)
}
