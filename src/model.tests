// Writes a generated zone in a generated style, and works out the lines that it should give. It
// keeps names as their printed text, and shares no code with the program. Whatever is called `sent`
// is the bytes of a message, in hexadecimal.
import sim

// There are few labels, so that names often repeat.
table Label     | sent: Str    | printed: Str   | spellings: [Str] {
  plain         | "61"         | "a"            | ["a", "A", `\a`, `\065`]
  dotted        | "612e61"     | `a\.a`         | [`a\.a`, `A\046a`]
  ends_with_dot | "612e"       | `a\.`          | [`a\.`, `a\046`]
  backslash     | "5c"         | `\\`           | [`\\`, `\092`]
  at_sign       | "40"         | `\@`           | [`\@`, `\064`]
  directive     | "2474746c"   | `\$ttl`        | [`\$TTL`, `\036ttl`]
  delimiters    | "203b282922" | `\032\;\(\)\"` | [`\ \;\(\)\"`, `\032\059\040\041\034`]
  accented      | "c3a9"       | `\195\169`     | [`\195\169`]
  control       | "097f"       | `\009\127`     | ["\\\t\\\u{7f}", `\009\127`]
  number        | "3630"       | "60"           | ["60", `\0540`]
  class         | "696e"       | "in"           | ["IN", "in"]
}

table Phrase  | sent: Str      | printed: Str | spellings: [Str] {
  empty       | ""             | `""`         | [`""`]
  at_sign     | "40"           | `"@"`        | ["@", `"\064"`]
  delimiters  | "413b20286229" | `"A; (b)"`   | [`"A; (b)"`, `A\;\ \(b\)`]
  escapes     | "225c"         | `"\"\\"`     | [`"\"\\"`, `\034\092`]
  line_break  | "0a"           | `"\010"`     | [`"\010"`, `\010`]
  bare_return | "0d"           | `"\013"`     | [`\013`, `"\013"`]
  accented    | "c3a9"         | `"\195\169"` | ["é", `"é"`, `\195\169`]
  hash_sign   | "23"           | `"#"`        | [`"\#"`, "#"]
  semicolon   | "3b"           | `";"`        | [`";"`, `\;`]
  spaced      | "2061"         | `" a"`       | [`" a"`, `\032a`]
}

// In order of their numbers.
table Parameter | number: Int | key: Str          | sent: Str                          | printed: Str                   | spellings: [Str] {
  alpn          | 1           | "alpn"            | "02683303205c2c"                   | `alpn="h3, \\\\\\,"`           | [`ALPN=h3\044\ \\\\\092,`, `key1="\002h3\003 \\,"`]
  flag          | 2           | "no-default-alpn" | ""                                 | "no-default-alpn"              | [`No-Default-Alpn=""`, "key2="]
  port          | 3           | "port"            | "01bb"                             | `port="443"`                   | ["port=0443", `key3=\001\187`]
  ipv4          | 4           | "ipv4hint"        | "c000020900000000"                 | `ipv4hint="192.0.2.9,0.0.0.0"` | ["ipv4hint=192.0.2.9,0.0.0.0"]
  ech           | 5           | "ech"             | "41"                               | `ech="QQ=="`                   | ["ECH=QQ==", "Key5=A"]
  ipv6          | 6           | "ipv6hint"        | "000a0000000000000000000000000000" | `ipv6hint="a::"`               | ["ipv6hint=A:0::"]
  path          | 7           | "dohpath"         | "3b2822"                           | `dohpath=";(\""`               | [`dohpath=\;\(\"`, `key7=";(\034"`]
  empty         | 256         | "key256"          | ""                                 | "key256"                       | ["KEY256=", `key256=""`]
  last          | 65535       | "key65535"        | "c3a9"                             | `key65535="\195\169"`          | ["key65535=é"]
}

table Period | seconds: Int | spellings: [Str] {
  zero       | 0            | ["0", "0s"]
  minute     | 60           | ["60", "1M"]
  lecture    | 5400         | ["05400", "1h30m"]
}

pub table Class | printed: Str | spellings: [Str] {
  internet      | "IN"         | ["IN", "in", "CLASS1"]
  csnet         | "CS"         | ["CS", "cS", "class2"]
  chaos         | "CH"         | ["CH", "ch", "Class3"]
  hesiod        | "HS"         | ["HS", "Hs", "CLASS04"]
}

// What each type's data is made of, from its RFC.
table Kind  | number: Int | parts: [Part] {
  a         | 1           | [:ipv4]
  aaaa      | 28          | [:ipv6]
  caa       | 257         | [:byte, :tag, :last_string]
  cdnskey   | 60          | [:short, :byte, :byte, :base64]
  cds       | 59          | [:short, :byte, :byte, :hex]
  cname     | 5           | [:name]
  dname     | 39          | [:name]
  dnskey    | 48          | [:short, :byte, :byte, :base64]
  ds        | 43          | [:short, :byte, :byte, :hex]
  hinfo     | 13          | [:string, :string]
  https     | 65          | [:short, :name, :parameters]
  mb        | 7           | [:name]
  mg        | 8           | [:name]
  minfo     | 14          | [:name, :other_name]
  mr        | 9           | [:name]
  mx        | 15          | [:short, :name]
  naptr     | 35          | [:short, :short, :string, :string, :string, :name]
  ns        | 2           | [:name]
  ptr       | 12          | [:name]
  rp        | 17          | [:name, :other_name]
  soa       | 6           | [:name, :other_name, :serial, :timer, :timer, :timer, :minimum]
  spf       | 99          | [:strings]
  srv       | 33          | [:short, :short, :short, :name]
  sshfp     | 44          | [:byte, :byte, :hex]
  svcb      | 64          | [:short, :name, :parameters]
  tlsa      | 52          | [:byte, :byte, :byte, :hex]
  txt       | 16          | [:strings]
  uri       | 256         | [:short, :short, :last_string]
  type3     | 3           | [:hex]
  type46    | 46          | [:hex]
  type47    | 47          | [:hex]
  type50    | 50          | [:hex]
  type51    | 51          | [:hex]
  type63    | 63          | []
  type65535 | 65535       | []
}

// The name that a type may have if it's skipped.
table signer_name(kind: Kind) -> Str? {
  :type46 => "RRSIG"
  :type47 => "nsec"
  :type50 => "Nsec3"
  :type51 => "NSEC3PARAM"
  :type63 => "zoneMD"
  else    => none
}

const mnemonics: [Str] = ["A", "nsap-ptr", "TYPE731", "IN", "z-9-"]
const times: [Str] = ["0", "1799193600", "99999999999999"]

type Part =
  | byte
  | short
  | serial
  | timer
  | minimum
  | ipv4
  | ipv6
  | tag
  | hex
  | base64
  | parameters
  | name
  | other_name
  | string
  | last_string
  | strings

// Each value is how it's sent, how it's printed, and then other ways to write it, with spaces
// between words.
const bytes: List<List<Text>> = [["00", "0", "000"], ["ff", "255", "0255"]]
const shorts: List<List<Text>> = [["000a", "10", "010"], ["ffff", "65535"]]
const serials: List<List<Text>> = [["00000001", "1", "01"], ["ffffffff", "4294967295"]]
const tags: List<List<Text>> = [["056973737565", "issue", "Issue"], ["023630", "60"]]
const hexes: List<List<Text>> = [["00", "00", "0 0"], ["0abcde", "0abcde", "0AB cd E"]]
const ipv4s: List<List<Text>> = [["00000000", "0.0.0.0"], ["c00002ff", "192.0.2.255"]]

const timers: List<List<Text>> = [
  ["00000002", "2", "2S"],
  ["000a8c00", "691200", "1w1D"],
  ["ffffffff", "4294967295", "4294967235s1m"],
]

const keys: List<List<Text>> = [
  ["00", "AA==", "A A= ="],
  ["6befd9", "a+/Z", "a+ /Z"],
  ["0102030405", "AQIDBAU="],
]

const ipv6s: List<List<Text>> = [
  ["00000000000000000000000000000000", "::", "0:0:0:0:0:0:0:0"],
  ["20010db8000000000001000000000001", "2001:db8::1:0:0:1", "2001:0DB8:0:0:1::1"],
  ["00000000000000000000ffffc0000201", "::ffff:192.0.2.1", "::FFFF:c000:201"],
]

// A part of a record's data, in both forms.
data Piece { printed: Text, sent: Text }

type Labels = List<Label> where it.size <= 2
data WrittenName { labels: Labels, is_full: Bool }
data Data { kind: Kind, name: WrittenName, other_name: WrittenName, minimum: Period }
data WrittenRecord { owner: WrittenName?, ttl: Period?, states_class: Bool, data: Data }
type Step = origin(WrittenName) | default_ttl(Period) | record(WrittenRecord)

// With so few steps, no name reaches the limit of 255 bytes.
pub type Steps = List<Step> where it.size <= 16

pub type Model {
  pub file: Text,
  pub lines: Set<Text>,
  pub generic_lines: Set<Text>,
  pub skip_lists: List<Text> = [],
  skipped: List<Kind> = [],
  origin: Piece = Piece { printed: "test.", sent: "047465737400" },
  owner: Text = "first.test.",
  class: Class,
  default_ttl: Int? = none,
  stated_ttl: Int? = none,
  minimum: Int = 7,
}

// So that a test can tell when the program gains a type that the model lacks.
pub fn type_names() -> List<Text> { Kind.all.filter(is_named).map(kind => copy kind.name) }

fn is_named(kind: Kind) -> Bool { not kind.name.starts_with("type") }

// With `skips`, about half of the types are skipped.
pub fn model_of(steps: Steps, class: Class = :internet, skips: Bool = false) -> Model {
  stated = if class == :internet and Sim.below(2) == 0 { "" } else { pick(class.spellings) }
  start = "first.test.\t7\t{class.printed}"
  var model = Model {
    file: "$ORIGIN test.\nfirst {stated} SOA . . 1 1 1 1 7\n",
    lines: Set.of(["{start}\tSOA\t. . 1 1 1 1 7"]),
    generic_lines: Set.of(["{start}\tTYPE6\t\\# 22 0000{"00000001".repeat(4)}00000007"]),
    class,
  }

  for kind in Kind.all {
    if skips and Sim.below(2) == 0 { model.skip(kind) }
  }

  for step in steps {
    match step {
      :origin(name) => {
        model.add_entry(pick(["$ORIGIN", "$origin"]), [spell(name)])
        model.origin = model.full_name(name)
      }
      :default_ttl(period) => {
        model.add_entry(pick(["$TTL", "$ttl"]), [pick(period.spellings)])
        model.default_ttl = period.seconds
      }
      :record(record) => model.add_record(record)
    }
  }

  model
}

fn Model.skip(edit self, kind: Kind) {
  @skipped.push(kind)
  for _ in 0..=Sim.below(2) {
    item = @spell_type(kind)
    if Sim.below(4) > 0 and @skip_lists.pop() is some(list) {
      @skip_lists.push("{list},{item}")
    } else {
      @skip_lists.push(item)
    }
  }

  // The file starts with an SOA record.
  if kind == :soa {
    @lines = Set()
    @generic_lines = Set()
  }
}

fn Model.spell_type(self, kind: Kind) -> Text {
  if @skipped.has(kind) and signer_name(kind) is some(name) and Sim.below(2) == 0 { return name }
  pick([kind.name, kind.name.upper_ascii(), "TYPE{kind.number}", "type0{kind.number}"])
}

fn Model.add_record(edit self, record: WrittenRecord) {
  var words = List<Text>()
  if record.owner is some(name) { @owner = @full_name(name).printed }
  if record.ttl is some(period) {
    words.push(pick(period.spellings))
    @stated_ttl = period.seconds
  }

  if record.states_class {
    words.insert(Sim.below(words.size + 1), pick(@class.spellings))
  }

  kind = record.data.kind
  words.push(@spell_type(kind))
  var data_words = List<Text>(), pieces = List<Piece>()
  for part in kind.parts { pieces.push(@add_part(edit data_words, part, record.data)) }
  Piece { printed, sent } = joined(pieces)
  if @skipped.has(kind) and signer_name(kind) is not none {
    words.append(if Sim.below(4) > 0 { @signer_words(record.data) } else { generic_words(sent) })
  } else {
    words.append(if is_named(kind) and Sim.below(3) > 0 { data_words } else { generic_words(sent) })
  }

  if kind == :soa { @minimum = record.data.minimum.seconds }

  ttl = record.ttl?.seconds else @default_ttl else @stated_ttl else @minimum
  start = "{@owner}\t{ttl}\t{@class.printed}"
  generic_line = "{start}\tTYPE{kind.number}\t\\# {sent.size / 2} {sent}"
  own_line = if is_named(kind) {
    "{start}\t{kind.name.upper_ascii()}\t{printed}"
  } else {
    generic_line
  }

  if not @skipped.has(kind) {
    @lines.add(own_line.trim_end())
    @generic_lines.add(generic_line.trim_end())
  }

  @add_entry(record.owner.map(spell) else pick([" ", "\t"]), words)
}

// The data of a signer's record in its own form, which is only allowed if it's skipped.
fn Model.signer_words(self, data: Data) -> List<Text> {
  var words = List<Text>()
  match data.kind {
    :type46 => {
      words.append([pick(mnemonics), pick(["0", "0255", pick(mnemonics)])])
      @add_parts(edit words, [:byte, :serial], data)
      words.append([pick(times), pick(times)])
      @add_parts(edit words, [:short, :name, :base64], data)
    }
    :type47 => @add_parts(edit words, [:name], data)
    :type50 | :type51 => {
      @add_parts(edit words, [:byte, :byte, :short], data)
      words.push(pick(["-", "00", "AABBccdd"]))
    }
    else => @add_parts(edit words, [:serial, :byte, :byte, :hex], data)
  }

  if data.kind == :type50 { words.push(pick(["z", "2T7B4G4VSA5SMI47K61MV5BV1A22BOJR"])) }
  if data.kind is :type47 | :type50 {
    for _ in 0..Sim.below(4) { words.push(pick(mnemonics)) }
  }

  words
}

fn Model.add_parts(self, edit words: List<Text>, parts: [Part], data: Data) {
  for part in parts { _ = @add_part(edit words, part, data) }
}

// Each of a signer's types, and sound data for it.
pub fn signer_records() -> List<(Text, Text)> {
  name = WrittenName { labels: [sim.one_of(Label.all)], is_full: Sim.below(2) == 0 }
  Kind.all.filter_map(kind => {
    type_name = try signer_name(kind)
    data = Data { kind, name, other_name: name, minimum: :zero }
    (copy type_name, model_of([]).signer_words(data).join(" "))
  })
}

fn generic_words(sent: Str) -> List<Text> {
  at = Sim.below(sent.size + 1)
  "\\# {sent.size / 2} {sent[..at]} {sent[at..].upper_ascii()}".words().map(word => copy word)
}

fn joined(pieces: [Piece]) -> Piece {
  Piece {
    printed: pieces.map(piece => copy piece.printed).join(" "),
    sent: pieces.map(piece => copy piece.sent).join(""),
  }
}

fn counted(sent: Str) -> Text { "{(sent.size / 2).hex(2)}{sent}" }

// Adds the words that spell one part of the data.
fn Model.add_part(self, edit words: List<Text>, part: Part, data: Data) -> Piece {
  match part {
    :byte => add_one_of(edit words, bytes)
    :short => add_one_of(edit words, shorts)
    :serial => add_one_of(edit words, serials)
    :timer => add_one_of(edit words, timers)
    :ipv4 => add_one_of(edit words, ipv4s)
    :ipv6 => add_one_of(edit words, ipv6s)
    :tag => add_one_of(edit words, tags)
    :hex => add_one_of(edit words, hexes)
    :base64 => add_one_of(edit words, keys)
    :parameters => add_parameters(edit words)
    :minimum => {
      words.push(pick(data.minimum.spellings))
      Piece { printed: "{data.minimum.seconds}", sent: data.minimum.seconds.hex(8) }
    }
    :name | :other_name => {
      name = if part == :name { data.name } else { data.other_name }
      words.push(spell(name))
      @full_name(name)
    }
    :string => add_phrases(edit words, 1)
    :last_string => add_phrase(edit words)
    :strings => add_phrases(edit words, 1 + Sim.below(3))
  }
}

fn add_one_of(edit words: List<Text>, values: [List<Text>]) -> Piece {
  value = sim.one_of(values)
  for word in sim.one_of(value[1..]).words() { words.push(word) }
  Piece { printed: value[1], sent: value[0] }
}

fn add_phrase(edit words: List<Text>) -> Piece {
  phrase = sim.one_of(Phrase.all)
  words.push(pick(phrase.spellings))
  Piece { printed: phrase.printed, sent: phrase.sent }
}

fn add_phrases(edit words: List<Text>, count: Int) -> Piece {
  var pieces = List<Piece>()
  for _ in 0..count {
    Piece { printed, sent } = add_phrase(edit words)
    pieces.push(Piece { printed, sent: counted(sent) })
  }

  joined(pieces)
}

// Adds some of the parameters in any order, and makes some of those mandatory.
fn add_parameters(edit words: List<Text>) -> Piece {
  var written = List<Text>()
  var pieces = List<Piece>()
  var needed = List<Parameter>()
  var listed = List<Text>()
  one_in = 1 + Sim.below(9)
  for parameter in Parameter.all {
    if Sim.below(one_in) > 0 { continue }
    insert_anywhere(edit written, pick([parameter.printed, pick(parameter.spellings)]))
    pieces.push(sent_parameter(parameter.printed, parameter.number, parameter.sent))
    if Sim.below(3) == 0 {
      needed.push(parameter)
      insert_anywhere(edit listed, pick([parameter.key.upper_ascii(), "key{parameter.number}"]))
    }
  }

  if not needed.is_empty() {
    insert_anywhere(edit written, "mandatory={listed.join(",")}")
    printed = "mandatory=\"{needed.map(parameter => parameter.key).join(",")}\""
    pieces.insert(
      0,
      sent_parameter(printed, 0, needed.map(parameter => parameter.number.hex(4)).join("")),
    )
  }

  words.append(written)
  joined(pieces)
}

fn insert_anywhere(edit words: List<Text>, word: Str) {
  words.insert(Sim.below(words.size + 1), word)
}

fn sent_parameter(printed: Str, number: Int, value: Str) -> Piece {
  Piece { printed, sent: "{number.hex(4)}{(value.size / 2).hex(4)}{value}" }
}

fn Model.add_entry(edit self, start: Str, words: [Text]) {
  @file.add(start)
  parenthesis_at = Sim.below(words.size + 1)
  for i, word in words {
    if i == parenthesis_at { @file.add("(") } else { @file.add(pick([" ", "\t "])) }
    if i >= parenthesis_at { @file.add(pick(["", "\n", "; \" )\r\n\n  "])) }
    @file.add(word)
  }

  if parenthesis_at < words.size { @file.add(pick([")", "\n)"])) }
  @file.add(pick(["\n", "\r\n", "; ( \\\n", " \n\n\t; note\n"]))
}

pub fn Model.last_line(self) -> Int { @file.count("\n") + 1 }

fn Model.full_name(self, name: WrittenName) -> Piece {
  suffix = if name.is_full { Piece { printed: ".", sent: "00" } } else { @origin }
  if name.labels.is_empty() { return suffix }
  start = name.labels.map(label => label.printed).join(".")
  Piece {
    printed: if suffix.printed == "." { "{start}." } else { "{start}.{suffix.printed}" },
    sent: name.labels.map(label => counted(label.sent)).join("") + suffix.sent,
  }
}

fn spell(name: WrittenName) -> Text {
  if name.labels.is_empty() {
    return if name.is_full { "." } else { "@" }
  }

  name.labels.map(label => pick(label.spellings)).join(".") + if name.is_full { "." } else { "" }
}

fn pick(choices: [Str]) -> Text { choices[Sim.below(choices.size)] }
