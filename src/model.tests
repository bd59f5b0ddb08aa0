// Writes a generated zone in a generated style, and works out the lines that it should give. It
// keeps names as their printed text, and shares no code with the program.
import sim

// There are few labels, so that names often repeat.
table Label     | printed: Str   | spellings: [Str] {
  plain         | "a"            | ["a", "A", `\a`, `\065`]
  dotted        | `a\.a`         | [`a\.a`, `A\046a`]
  ends_with_dot | `a\.`          | [`a\.`, `a\046`]
  backslash     | `\\`           | [`\\`, `\092`]
  at_sign       | `\@`           | [`\@`, `\064`]
  directive     | `\$ttl`        | [`\$TTL`, `\036ttl`]
  delimiters    | `\032\;\(\)\"` | [`\ \;\(\)\"`, `\032\059\040\041\034`]
  accented      | `\195\169`     | [`\195\169`]
  control       | `\009\127`     | ["\\\t\\\u{7f}", `\009\127`]
  number        | "60"           | ["60", `\0540`]
  class         | "in"           | ["IN", "in"]
}

table Phrase  | printed: Str | spellings: [Str] {
  empty       | `""`         | [`""`]
  at_sign     | `"@"`        | ["@", `"\064"`]
  delimiters  | `"A; (b)"`   | [`"A; (b)"`, `A\;\ \(b\)`]
  escapes     | `"\"\\"`     | [`"\"\\"`, `\034\092`]
  line_break  | `"\010"`     | [`"\010"`, `\010`]
  bare_return | `"\013"`     | [`\013`, `"\013"`]
  accented    | `"\195\169"` | ["é", `"é"`, `\195\169`]
  hash_sign   | `"#"`        | [`"\#"`, "#"]
  semicolon   | `";"`        | [`";"`, `\;`]
  spaced      | `" a"`       | [`" a"`, `\032a`]
}

table Period | seconds: Int | spellings: [Str] {
  zero       | 0            | ["0", "0s"]
  minute     | 60           | ["60", "1M"]
  lecture    | 5400         | ["05400", "1h30m"]
}

table Class | printed: Str | spellings: [Str] {
  internet  | "IN"         | ["IN", "in", "CLASS1"]
  csnet     | "CS"         | ["CS", "cS", "class2"]
  chaos     | "CH"         | ["CH", "ch", "Class3"]
  hesiod    | "HS"         | ["HS", "Hs", "CLASS04"]
}

// What each type's data is made of, from its RFC.
table Kind | number: Int | parts: [Part] {
  a        | 1           | [:ipv4]
  aaaa     | 28          | [:ipv6]
  caa      | 257         | [:byte, :tag, :string]
  cdnskey  | 60          | [:short, :byte, :byte, :base64]
  cds      | 59          | [:short, :byte, :byte, :hex]
  cname    | 5           | [:name]
  dname    | 39          | [:name]
  dnskey   | 48          | [:short, :byte, :byte, :base64]
  ds       | 43          | [:short, :byte, :byte, :hex]
  hinfo    | 13          | [:string, :string]
  mb       | 7           | [:name]
  mg       | 8           | [:name]
  minfo    | 14          | [:name, :other_name]
  mr       | 9           | [:name]
  mx       | 15          | [:short, :name]
  naptr    | 35          | [:short, :short, :string, :string, :string, :name]
  ns       | 2           | [:name]
  ptr      | 12          | [:name]
  rp       | 17          | [:name, :other_name]
  soa      | 6           | [:name, :other_name, :serial, :timer, :timer, :timer, :minimum]
  spf      | 99          | [:strings]
  srv      | 33          | [:short, :short, :short, :name]
  sshfp    | 44          | [:byte, :byte, :hex]
  tlsa     | 52          | [:byte, :byte, :byte, :hex]
  txt      | 16          | [:strings]
  uri      | 256         | [:short, :short, :string]
}

type Part =
  | byte
  | short
  | serial
  | timer
  | minimum
  | ipv4
  | ipv6
  | tag
  | hex
  | base64
  | name
  | other_name
  | string
  | strings

// Each value is how it's printed, and then other ways to write it, with spaces between words.
const bytes: List<List<Text>> = [["0", "000"], ["255", "0255"]]
const shorts: List<List<Text>> = [["10", "010"], ["65535"]]
const serials: List<List<Text>> = [["1", "01"], ["4294967295"]]
const timers: List<List<Text>> = [["2", "2S"], ["691200", "1w1D"], ["4294967295", "4294967235s1m"]]
const tags: List<List<Text>> = [["issue", "Issue"], ["60"]]
const hexes: List<List<Text>> = [["00", "0 0"], ["0abcde", "0AB cd E"]]
const keys: List<List<Text>> = [["AA==", "A A= ="], ["a+/Z", "a+ /Z"], ["AQIDBAU="]]
const ipv4s: List<List<Text>> = [["0.0.0.0"], ["192.0.2.255"]]

const ipv6s: List<List<Text>> = [
  ["::", "0:0:0:0:0:0:0:0"],
  ["2001:db8::1:0:0:1", "2001:0DB8:0:0:1::1"],
  ["::ffff:192.0.2.1", "::FFFF:c000:201"],
]

type Labels = List<Label> where it.size <= 2
data WrittenName { labels: Labels, is_full: Bool }
data Data { kind: Kind, name: WrittenName, other_name: WrittenName, minimum: Period }
data WrittenRecord { owner: WrittenName?, ttl: Period?, class: Class?, data: Data }
type Step = origin(WrittenName) | default_ttl(Period) | record(WrittenRecord)

// With so few steps, no name reaches the limit of 255 bytes.
pub type Steps = List<Step> where it.size <= 16

pub type Model {
  pub file: Text = "$ORIGIN test.\nfirst SOA . . 1 1 1 1 7\n",
  pub lines: Set<Text> = Set.of(["first.test.\t7\tIN\tSOA\t. . 1 1 1 1 7"]),
  origin: Text = "test.",
  owner: Text = "first.test.",
  class: Class = :internet,
  default_ttl: Int? = none,
  stated_ttl: Int? = none,
  minimum: Int = 7,
}

// So that a test can tell when the program gains a type that the model lacks.
pub fn type_names() -> List<Text> { Kind.all.map(kind => copy kind.name) }

pub fn model_of(steps: Steps) -> Model {
  var model = Model {}
  for step in steps {
    match step {
      :origin(name) => {
        model.add_entry(pick(["$ORIGIN", "$origin"]), [spell(name)])
        model.origin = model.full_name(name)
      }
      :default_ttl(period) => {
        model.add_entry(pick(["$TTL", "$ttl"]), [pick(period.spellings)])
        model.default_ttl = period.seconds
      }
      :record(record) => model.add_record(record)
    }
  }

  model
}

fn Model.add_record(edit self, record: WrittenRecord) {
  var words = List<Text>()
  if record.owner is some(name) { @owner = @full_name(name) }
  if record.ttl is some(period) {
    words.push(pick(period.spellings))
    @stated_ttl = period.seconds
  }

  if record.class is some(class) {
    words.insert(Sim.below(words.size + 1), pick(class.spellings))
    @class = class
  }

  kind = record.data.kind
  words.push(pick([kind.name, kind.name.upper_ascii(), "TYPE{kind.number}", "type0{kind.number}"]))
  var printed = List<Text>()
  for part in kind.parts { printed.push(@add_part(edit words, part, record.data)) }
  if kind == :soa { @minimum = record.data.minimum.seconds }

  ttl = record.ttl?.seconds else @default_ttl else @stated_ttl else @minimum
  @lines.add("{@owner}\t{ttl}\t{@class.printed}\t{kind.name.upper_ascii()}\t{printed.join(" ")}")
  @add_entry(record.owner.map(spell) else pick([" ", "\t"]), words)
}

// Adds the words that spell one part of the data, and returns how that part is printed.
fn Model.add_part(self, edit words: List<Text>, part: Part, data: Data) -> Text {
  match part {
    :byte => add_one_of(edit words, bytes)
    :short => add_one_of(edit words, shorts)
    :serial => add_one_of(edit words, serials)
    :timer => add_one_of(edit words, timers)
    :ipv4 => add_one_of(edit words, ipv4s)
    :ipv6 => add_one_of(edit words, ipv6s)
    :tag => add_one_of(edit words, tags)
    :hex => add_one_of(edit words, hexes)
    :base64 => add_one_of(edit words, keys)
    :minimum => {
      words.push(pick(data.minimum.spellings))
      "{data.minimum.seconds}"
    }
    :name | :other_name => {
      name = if part == :name { data.name } else { data.other_name }
      words.push(spell(name))
      @full_name(name)
    }
    :string => add_phrases(edit words, 1)
    :strings => add_phrases(edit words, 1 + Sim.below(3))
  }
}

fn add_one_of(edit words: List<Text>, values: [List<Text>]) -> Text {
  spellings = sim.one_of(values)
  for word in sim.one_of(spellings).words() { words.push(word) }
  spellings[0]
}

fn add_phrases(edit words: List<Text>, count: Int) -> Text {
  var printed = List<Text>()
  for _ in 0..count {
    phrase = sim.one_of(Phrase.all)
    words.push(pick(phrase.spellings))
    printed.push(phrase.printed)
  }

  printed.join(" ")
}

fn Model.add_entry(edit self, start: Str, words: [Text]) {
  @file.add(start)
  parenthesis_at = Sim.below(words.size + 1)
  for i, word in words {
    if i == parenthesis_at { @file.add("(") } else { @file.add(pick([" ", "\t "])) }
    if i >= parenthesis_at { @file.add(pick(["", "\n", "; \" )\r\n\n  "])) }
    @file.add(word)
  }

  if parenthesis_at < words.size { @file.add(pick([")", "\n)"])) }
  @file.add(pick(["\n", "\r\n", "; ( \\\n", " \n\n\t; note\n"]))
}

pub fn Model.last_line(self) -> Int { @file.count("\n") + 1 }

fn Model.full_name(self, name: WrittenName) -> Text {
  suffix = if name.is_full { "." } else { @origin[..] }
  if name.labels.is_empty() { return suffix }
  start = name.labels.map(label => label.printed).join(".")
  if suffix == "." { "{start}." } else { "{start}.{suffix}" }
}

fn spell(name: WrittenName) -> Text {
  if name.labels.is_empty() {
    return if name.is_full { "." } else { "@" }
  }

  name.labels.map(label => pick(label.spellings)).join(".") + if name.is_full { "." } else { "" }
}

fn pick(choices: [Str]) -> Text { choices[Sim.below(choices.size)] }
