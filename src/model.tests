// Writes a generated zone in a generated style, and works out the lines that it should give. It
// keeps names as their printed text, and shares no code with the program.
import sim

// There are few labels, so that names often repeat.
table Label     | printed: Str   | spellings: [Str] {
  plain         | "a"            | ["a", "A", `\a`, `\065`]
  dotted        | `a\.a`         | [`a\.a`, `A\046a`]
  ends_with_dot | `a\.`          | [`a\.`, `a\046`]
  backslash     | `\\`           | [`\\`, `\092`]
  at_sign       | `\@`           | [`\@`, `\064`]
  directive     | `\$ttl`        | [`\$TTL`, `\036ttl`]
  delimiters    | `\032\;\(\)\"` | [`\ \;\(\)\"`, `\032\059\040\041\034`]
  accented      | `\195\169`     | ["é", `\195\169`]
  number        | "60"           | ["60", `\0540`]
  class         | "in"           | ["IN", "in"]
}

table Phrase | printed: Str | spellings: [Str] {
  empty      | `""`         | [`""`]
  at_sign    | `"@"`        | ["@", `"\064"`]
  delimiters | `"A; (b)"`   | [`"A; (b)"`, `A\;\ \(b\)`]
  escapes    | `"\"\\"`     | [`"\"\\"`, `\034\092`]
  line_break | `"\010"`     | ["\"\n\"", `\010`]
}

table Period | seconds: Int | spellings: [Str] {
  zero       | 0            | ["0", "0s"]
  minute     | 60           | ["60", "1M"]
  lecture    | 5400         | ["05400", "1h30m"]
}

table Class | printed: Str | spellings: [Str] {
  internet  | "IN"         | ["IN", "in"]
  hesiod    | "HS"         | ["HS", "Hs"]
}

type Labels = List<Label> where it.size <= 2
data WrittenName { labels: Labels, is_full: Bool }
type Data = mx(WrittenName) | txt(Phrase, Phrase) | soa(WrittenName, minimum: Period)
data WrittenRecord { owner: WrittenName?, ttl: Period?, class: Class?, data: Data }
type Step = origin(WrittenName) | default_ttl(Period) | record(WrittenRecord)

// With so few steps, no name reaches the limit of 255 bytes.
pub type Steps = List<Step> where it.size <= 16

pub type Model {
  pub file: Text = "$ORIGIN test.\nfirst SOA . . 1 1 1 1 7\n",
  pub lines: Set<Text> = Set.of(["first.test.\t7\tIN\tSOA\t. . 1 1 1 1 7"]),
  origin: Text = "test.",
  owner: Text = "first.test.",
  class: Class = :internet,
  default_ttl: Int? = none,
  stated_ttl: Int? = none,
  minimum: Int = 7,
}

pub fn model_of(steps: Steps) -> Model {
  var model = Model {}
  for step in steps {
    match step {
      :origin(name) => {
        model.add_entry(pick(["$ORIGIN", "$origin"]), [spell(name)])
        model.origin = model.full_name(name)
      }
      :default_ttl(period) => {
        model.add_entry(pick(["$TTL", "$ttl"]), [pick(period.spellings)])
        model.default_ttl = period.seconds
      }
      :record(record) => model.add_record(record)
    }
  }

  model
}

fn Model.add_record(edit self, record: WrittenRecord) {
  var words = List<Text>()
  if record.owner is some(name) { @owner = @full_name(name) }
  if record.ttl is some(period) {
    words.push(pick(period.spellings))
    @stated_ttl = period.seconds
  }

  if record.class is some(class) {
    words.insert(Sim.below(words.size + 1), pick(class.spellings))
    @class = class
  }

  printed_data = match record.data {
    :mx(name) => {
      words.append(["mx", "010", spell(name)])
      "MX\t10 {@full_name(name)}"
    }
    :txt(first, second) => {
      words.append(["TXT", pick(first.spellings), pick(second.spellings)])
      "TXT\t{first.printed} {second.printed}"
    }
    :soa(name, minimum) => {
      words.append(["Soa", ".", spell(name), "1", "2", "3", "4", pick(minimum.spellings)])
      @minimum = minimum.seconds
      "SOA\t. {@full_name(name)} 1 2 3 4 {minimum.seconds}"
    }
  }

  ttl = record.ttl?.seconds else @default_ttl else @stated_ttl else @minimum
  @lines.add("{@owner}\t{ttl}\t{@class.printed}\t{printed_data}")
  @add_entry(record.owner.map(spell) else pick([" ", "\t"]), words)
}

fn Model.add_entry(edit self, start: Str, words: [Text]) {
  @file.add(start)
  parenthesis_at = Sim.below(words.size + 1)
  for i, word in words {
    if i == parenthesis_at { @file.add("(") } else { @file.add(pick([" ", "\t "])) }
    if i >= parenthesis_at { @file.add(pick(["", "\n", "; \" )\r\n\n  "])) }
    @file.add(word)
  }

  if parenthesis_at < words.size { @file.add(pick([")", "\n)"])) }
  @file.add(pick(["\n", "\r\n", "; ( \\\n", " \n\n\t; note\n"]))
}

fn Model.full_name(self, name: WrittenName) -> Text {
  suffix = if name.is_full { "." } else { @origin[..] }
  if name.labels.is_empty() { return suffix }
  start = name.labels.map(label => label.printed).join(".")
  if suffix == "." { "{start}." } else { "{start}.{suffix}" }
}

fn spell(name: WrittenName) -> Text {
  if name.labels.is_empty() {
    return if name.is_full { "." } else { "@" }
  }

  name.labels.map(label => pick(label.spellings)).join(".") + if name.is_full { "." } else { "" }
}

fn pick(choices: [Str]) -> Text { choices[Sim.below(choices.size)] }
