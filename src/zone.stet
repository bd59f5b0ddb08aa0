// Reads a zone file's entries in order, and fills in what each record leaves out.
import ./lexer { Entry, Lexer, Token }
import ./names { Name }
import ./periods { Ttl }
import ./problems { Mistake }
import ./record_data
import ./record_types { RecordType }
import ./records { Class, Record }

// What the entries so far have put in force. The previous owner is a full name, so a later $ORIGIN
// can't affect it.
type Context {
  origin: Name?,
  previous_owner: Name? = none,
  class: Class = :internet,
  default_ttl: Ttl? = none,  // from $TTL
  stated_ttl: Ttl? = none,   // the last one that was written in a record
  soa_minimum: Ttl? = none,
}

// What a record says between its owner and its data, and the position of the type in its tokens.
data Header { ttl: Ttl?, class: Class?, record_type: RecordType, type_at: Size }

// Returns the file's records in the order that they're written. `origin` is in force at the start.
pub fn read(input: [u8], take origin: Name?) -> List<Record> {
  var lexer = Lexer.new(input), context = Context { origin }, found = List<Record>()
  while lexer.next_entry() is some(entry) {
    if is_directive(entry) {
      context.apply_directive(entry)
    } else {
      found.push(context.read_record(entry))
    }
  }

  found
}

fn is_directive(entry: Entry) -> Bool {
  not entry.is_indented and entry.tokens[0].text.starts_with("$")
}

fn Context.apply_directive(edit self, entry: Entry) {
  claim @previous_owner == old @previous_owner
  claim if succeeds {
    if entry.tokens[0].text.equals_no_case_ascii("$ORIGIN") {
      entry.tokens.size == 2
        and @origin is some(origin)
        and names.means(entry.tokens[1].text, old @origin, origin)
    } else {
      @origin == old @origin
    }
  }

  keyword = entry.tokens[0]
  if keyword.word().equals_no_case_ascii("$ORIGIN") {
    @origin = record_data.parse_name(directive_value(entry), @origin)
  } else if keyword.word().equals_no_case_ascii("$TTL") {
    @default_ttl = parse_ttl(directive_value(entry))
  } else {
    fail keyword.mistake(:unknown_directive)
  }
}

fn directive_value(entry: Entry) -> Token {
  [_, value] = entry.tokens else fail entry.tokens[0].mistake(:bad_directive)
  value
}

fn Context.read_record(edit self, entry: Entry) -> Record {
  claim @origin == old @origin
  claim if succeeds { @previous_owner == result.owner }
  claim if succeeds {
    if entry.is_indented {
      old @previous_owner == result.owner
    } else {
      names.means(entry.tokens[0].text, @origin, result.owner)
    }
  }

  claim if succeeds {
    data_tokens = entry.tokens[parse_header(entry).type_at + 1..]
    record_data.has_completed_names(result.values, result.record_type.fields, data_tokens, @origin)
  }

  line = entry.tokens[0].line
  owner = if entry.is_indented {
    @previous_owner else fail Mistake { problem: :no_owner, line }
  } else {
    record_data.parse_name(entry.tokens[0], @origin)
  }

  Header { ttl: stated_ttl, class, record_type, type_at } = parse_header(entry)
  values =
    record_data.parse(record_type, entry.tokens[type_at], entry.tokens[type_at + 1..], @origin)

  @previous_owner = owner
  @class = class else @class
  @stated_ttl = stated_ttl else @stated_ttl
  if record_type == :soa and values.last() is some(:number32(minimum)) {
    @soa_minimum = Ttl.of(minimum)
  }

  ttl = stated_ttl else @inherited_ttl() else fail Mistake { problem: :no_ttl, line }
  Record { owner, ttl, class: @class, record_type, values }
}

// $TTL comes first (RFC 2308), and then the last TTL that was stated (RFC 1035). Files from before
// $TTL often state none at all, and rely on the SOA's minimum.
fn Context.inherited_ttl(self) -> Ttl? { @default_ttl else @stated_ttl else @soa_minimum }

// The TTL and the class are optional, and may come in either order.
fn parse_header(entry: Entry) -> Header {
  claim if succeeds { result.type_at < entry.tokens.size }

  var ttl: Ttl? = none, class: Class? = none
  for at in (if entry.is_indented { 0 } else { 1 })..entry.tokens.size {
    token = entry.tokens[at]
    word = token.word()
    if ttl is none and word.first() is some('0'..='9') {
      ttl = parse_ttl(token)
    } else if class is none and records.find_class(word) is some(stated) {
      class = stated
    } else {
      record_type = record_types.find(word) else fail token.mistake(:unknown_type)
      return Header { ttl, class, record_type, type_at: at }
    }
  }

  fail entry.tokens[entry.tokens.size - 1].mistake(:missing_type)
}

fn parse_ttl(token: Token) -> Ttl {
  word = token.word()
  periods.parse_ttl(word) catch problem { fail token.mistake(problem) }
}
