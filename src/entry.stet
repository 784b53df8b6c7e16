// One line of a room file, such as `rack a1 zone=west heat=12kW limit=27C`: some plain words, and
// some named fields.
import ./room { Celsius, CubicMetersPerSecond, Hundredths, KilojoulesPerDegree, Kilowatts, Seconds }
import ./room { Thousandths }

// A mistake in a room file. It has no line if it's about the file as a whole.
pub data Mistake { line: Int?, message: Text }

pub type Entry {
  line: Int,
  pub readonly kind: Text,
  pub readonly names: List<Text>,
  fields: Map<Text, Text>,
  flaw: Text?,  // The first thing that's wrong with how the line is written, whatever its kind.
}

// An editor may show any of these as the end of a line, and so a comment mustn't run on past one.
fn is_line_break(char: Char) -> Bool {
  char is '\r' | '\u{b}' | '\u{c}' | '\u{85}' | '\u{2028}' | '\u{2029}'
}

fn flaw_in_characters(text: Str, content: Str, words: [Str]) -> Text? {
  if text.trim().chars.any(is_line_break) {
    return "the line has a line break that isn't LF or CR LF"
  }

  // A # that touches a word may be meant as part of it, and would drop the rest of the line.
  has_comment = content.size < text.size
  if has_comment and content.bytes.last() is some(before) and before is not ' ' | '\t' {
    return "# begins a comment, and must start the line or follow a space or a tab"
  }

  if words.any(word => word.chars.any(char => char.is_unsafe_to_print())) {
    return "the line has a control character"
  }

  none
}

// Returns none for a line that's blank, or has only a comment. If a line that has words is badly
// written, it's still split, and `check_writing` refuses it.
pub fn Entry.split(line: Int, text: Str) -> Entry? {
  (content, _) = text.cut('#')
  words = content.words().list()
  flaw = flaw_in_characters(text, content, words)
  if words.is_empty() and flaw is some(message) { fail Mistake { line, message } }

  var entry = Entry { line, kind: try words.first(), names: [], fields: Map(), flaw }
  for word in words[1..] {
    match word.cut('=') {
      (key, some(value)) => {
        if entry.fields.has(key) and entry.flaw is none { entry.flaw = "{key}= is given twice" }
        entry.fields[key] = value
      }
      (name, none) => entry.names.push(name)
    }
  }

  entry
}

pub fn Entry.check_writing(self) {
  if @flaw is some(flaw) { fail @mistake(flaw) }
}

pub fn Entry.mistake(self, message: Str) -> Mistake { Mistake { line: @line, message } }

// Fails on any other field, so that a misspelled one can't be passed over.
pub fn Entry.allow_only(self, keys: [Str]) {
  for key, _ in @fields {
    if not keys.has(key) { fail @mistake("{@kind} has no field {key}=") }
  }
}

pub fn Entry.name(self) -> Str {
  [name] = @names else fail @mistake("{@kind} needs one name, with no spaces")
  name
}

pub fn Entry.two_names(self) -> (Str, Str) {
  [first, second] = @names else fail @mistake("{@kind} needs the names of two zones")
  (first, second)
}

pub fn Entry.name_and_others(self) -> (Str, [Text]) {
  name = @names.first() else fail @mistake("{@kind} needs a name")
  (name, @names[1..])
}

pub fn Entry.has(self, key: Str) -> Bool { @fields.has(key) }

pub fn Entry.text(self, key: Str) -> Str {
  @fields.get(key) else fail @mistake("{@kind} needs {key}=")
}

// The unit is required, so that watts can't be taken for kilowatts, or Fahrenheit for Celsius.
fn Entry.number<D: Decimal>(self, key: Str, unit: Str) -> D {
  if @text(key).strip_suffix(unit) is some(digits) and D.read(digits) is some(number) {
    return number
  }

  fail @mistake("{key}= needs a number of up to {D.places} decimal places, followed by {unit}")
}

pub fn Entry.celsius(self, key: Str) -> Celsius {
  Celsius.of(@number<Hundredths>(key, "C")) else fail @mistake("{key}= must be -100C to 1000C")
}

pub fn Entry.kilowatts(self, key: Str) -> Kilowatts {
  Kilowatts.of(@number<Thousandths>(key, "kW"))
    else fail @mistake("{key}= must be 0kW to 1000000kW")
}

pub fn Entry.thermal_mass(self, key: Str) -> KilojoulesPerDegree {
  KilojoulesPerDegree.of(@number<Thousandths>(key, "kJ/K"))
    else fail @mistake("{key}= must be 0.001kJ/K to 1000000000kJ/K")
}

pub fn Entry.airflow(self, key: Str) -> CubicMetersPerSecond {
  CubicMetersPerSecond.of(@number<Thousandths>(key, "m3/s"))
    else fail @mistake("{key}= must be 0m3/s to 100000m3/s")
}

pub fn Entry.seconds(self, key: Str) -> Seconds {
  Seconds.of(@number<Thousandths>(key, "s")) else fail @mistake("{key}= must be 0s to 1000000s")
}

pub fn Entry.optional_seconds(self, key: Str) -> Seconds? {
  if @has(key) { @seconds(key) } else { none }
}
