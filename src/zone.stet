// Reads a zone file's entries in order, and fills in what each record leaves out.
part specs/zone, guarantees/zone, proofs/zone

import ./lexer { Entry, Lexer, Statement, Token, Word, bare_word, statements_in, words_of }
import ./names { Name }
import ./periods { Ttl }
import ./problems { Mistake }
import ./record_data { Value }
import ./record_types { RecordType }
import ./records { Class, Form, Record }

// What the entries so far have put in force. The previous owner is a full name, so a later $ORIGIN
// can't affect it.
type Context {
  origin: Name?,
  previous_owner: Name? = none,
  class: Class? = none,      // the first record's
  default_ttl: Ttl? = none,  // from $TTL
  stated_ttl: Ttl? = none,   // the last one that was written in a record
  soa_minimum: Ttl? = none,
}

// What a record says between its owner and its data, and the position of the type in its tokens.
data Header { ttl: Ttl?, class: Class?, record_type: RecordType, type_at: Size }

// Returns the file's records in the order that they're written. `origin` is in force at the start.
// A record of a skipped type is read like any other before it's left out, so that the records below
// it still inherit its owner, TTL and class.
pub fn read(input: [u8], take origin: Name?, skipped: Set<RecordType> = Set()) -> List<Record> {
  spec expected = records_in(input, old origin, skipped)
  claim if succeeds { expected == result } else { expected is none }

  var lexer = Lexer.new(input), context = Context { origin }, found = List<Record>()
  spec var done: List<Statement> = []
  spec var all: List<Record> = []
  while lexer.next_entry() is some(entry) {
    invariant if lexer.remaining() is some(later) {
      statements_in(input) == done + later
    } else {
      statements_in(input) is none
    }

    invariant records_of(done, old origin, skipped) == all
    invariant found == without(all, skipped)
    invariant context == context_after(done, all, old origin)

    spec done += [entry.as_statement()]
    proof later_lines_change_nothing(done, lexer.remaining() else [], old origin, skipped)
    if is_directive(entry) {
      context.apply_directive(entry)
    } else {
      record = context.read_record(entry, skipped)
      spec all += [record]
      if not skipped.has(record.record_type) { found.push(record) }
    }
  }

  found
}

fn is_directive(entry: Entry) -> Bool {
  claim result == not is_record(entry.as_statement())

  not entry.is_indented and entry.tokens[0].text.starts_with("$")
}

fn Context.apply_directive(edit self, entry: Entry) {
  proved require not is_record(entry.as_statement())

  spec stated_origin = new_origin(entry.as_statement(), old @origin)
  spec stated_ttl = new_default_ttl(entry.as_statement())
  claim fails == (stated_origin is none and stated_ttl is none)
  claim if succeeds {
    self == Context {
      ..old self,
      origin: stated_origin else old @origin,
      default_ttl: stated_ttl else old @default_ttl,
    }
  }

  keyword = entry.tokens[0]
  if keyword.bare_text().equals_no_case_ascii("$ORIGIN") {
    @origin = names.parse_token(directive_value(entry), @origin)
  } else if keyword.bare_text().equals_no_case_ascii("$TTL") {
    @default_ttl = parse_ttl(directive_value(entry))
  } else {
    fail keyword.mistake(:unknown_directive)
  }
}

fn directive_value(entry: Entry) -> Token {
  [_, value] = entry.tokens else fail entry.tokens[0].mistake(:bad_directive)
  value
}

fn Context.read_record(edit self, entry: Entry, skipped: Set<RecordType>) -> Record {
  spec expected = record_of(entry.as_statement(), old self, skipped)
  claim if succeeds { expected == result } else { expected is none }
  claim if succeeds {
    self == Context {
      ..old self,
      previous_owner: result.owner,
      class: result.class,
      stated_ttl: header_of(entry.as_statement())?.ttl else old @stated_ttl,
      soa_minimum: if result.record_type == :named(:soa) {
        minimum_of(result.values)
      } else {
        old @soa_minimum
      },
    }
  }

  line = entry.tokens[0].line
  owner = if entry.is_indented {
    @previous_owner else fail Mistake { problem: :no_owner, line }
  } else {
    names.parse_token(entry.tokens[0], @origin)
  }

  Header { ttl: stated_ttl, class: stated_class, record_type, type_at } =
    parse_header(entry, @class, skipped)
  prove words_of(entry.tokens[type_at + 1..]) == words_of(entry.tokens)[type_at + 1..]
  values =
    parse_data(record_type, entry.tokens[type_at], entry.tokens[type_at + 1..], @origin, skipped)

  prove record_type != :named(:soa) or (values.size == 7 and values[6] is :number32(_)) by {
    record_data.soa_ends_with_a_number(words_of(entry.tokens[type_at + 1..]), @origin)
  }

  class = stated_class else @class else :internet
  @previous_owner = owner
  @class = class
  @stated_ttl = stated_ttl else @stated_ttl
  if record_type == :named(:soa) and values.last() is some(:number32(minimum)) {
    @soa_minimum = Ttl.of(minimum)
  }

  ttl = stated_ttl else @inherited_ttl() else fail Mistake { problem: :no_ttl, line }
  Record { owner, ttl, class, record_type, values }
}

fn parse_data(
  record_type: RecordType,
  type_token: Token,
  tokens: [Token],
  origin: Name?,
  skipped: Set<RecordType>,
) -> List<Value> {
  spec expected = data_of(record_type, words_of(tokens), origin, skipped)
  claim if succeeds { expected == result } else { expected is none }

  if record_type.signer_type() is some(signer) and skipped.has(record_type) {
    record_data.check_signer_data(signer, type_token, tokens, origin)
    record_data.empty_data()
  } else {
    record_data.parse(record_type, type_token, tokens, origin)
  }
}

// $TTL comes first (RFC 2308), and then the last TTL that was stated (RFC 1035). Files from before
// $TTL often state none at all, and rely on the SOA's minimum.
fn Context.inherited_ttl(self) -> Ttl? { @default_ttl else @stated_ttl else @soa_minimum }

// The TTL and the class are optional, and may come in either order. A zone has one class (RFC 1035,
// section 5.2), which is `zone_class` once it has a record.
fn parse_header(entry: Entry, zone_class: Class?, skipped: Set<RecordType>) -> Header {
  claim if succeeds { result.type_at < entry.tokens.size }

  spec expected = header_of(entry.as_statement())
  claim succeeds
    == (expected is some(header)
      and suits_class(header, zone_class)
      and may_name_type(entry.as_statement(), header, skipped))
  claim if succeeds { expected == result }

  var ttl: Ttl? = none, class: Class? = none
  spec words = words_of(entry.tokens)
  start = if entry.is_indented { 0 } else { 1 }
  for at in start..entry.tokens.size {
    invariant at == start + (if ttl is none { 0 } else { 1 }) + (if class is none { 0 } else { 1 })
    invariant if starts_with_digit(words, start) and at > start {
      ttl is not none
        and ttl == ttl_at(words, start)
        and (class is none or class == class_at(words, start + 1))
    }

    invariant if not starts_with_digit(words, start) and at > start {
      class is not none
        and class == class_at(words, start)
        and (ttl is none
          or (starts_with_digit(words, start + 1) and ttl == ttl_at(words, start + 1)))
    }

    invariant class is none or zone_class is none or class == zone_class

    token = entry.tokens[at]
    word = token.bare_text()
    if ttl is none and word.first() is some('0'..='9') {
      ttl = parse_ttl(token)
    } else if class is none and records.find_class(word) is some(stated) {
      if zone_class is some(first) and stated != first {
        fail token.mistake(:mixed_classes(stated, first))
      }

      class = stated
    } else {
      return Header { ttl, class, record_type: parse_type(token, skipped), type_at: at }
    }
  }

  fail entry.tokens[entry.tokens.size - 1].mistake(:missing_type)
}

fn parse_type(token: Token, skipped: Set<RecordType>) -> RecordType {
  word = token.bare_text()
  if record_types.find(word) is some(record_type) { return record_type }
  signer_type = record_types.find_signer_name(word) else fail token.mistake(:unknown_type)
  if not skipped.has(signer_type) { fail token.mistake(:needs_skip) }
  signer_type
}

fn parse_ttl(token: Token) -> Ttl {
  spec expected = ttl_at([token.as_word()], 0)
  claim if succeeds { expected == result } else { expected is none }

  word = token.bare_text()
  periods.parse_ttl(word) catch problem { fail token.mistake(problem) }
}
