// Parses what a client sends into a Request. README.md describes the commands.
import ./names { Name, Serial }
import ./parts { Deviation, Deviations }
import ./rejection { Rejection }

pub type Request =
  | add(serial: Serial, kind: Name, deviations: Deviations)
  | remeasure(serial: Serial, deviations: Deviations)
  | remove(serial: Serial)
  | part(serial: Serial)
  | stock(kind: Name)

pub fn parse(line: Str) -> Request {
  words = line.words().list()
  match words[..] {
    ["ADD", serial, kind, ..] =>
      :add(parse_serial(serial), parse_name(kind), parse_deviations(words[3..]))
    ["REMEASURE", serial, _, ..] => :remeasure(parse_serial(serial), parse_deviations(words[2..]))
    ["REMOVE", serial] => :remove(parse_serial(serial))
    ["PART", serial] => :part(parse_serial(serial))
    ["STOCK", kind] => :stock(parse_name(kind))
    [command, ..] if is_command(command) => fail Rejection(:usage, command)
    else => fail Rejection(:unknown, "command")
  }
}

fn is_command(word: Str) -> Bool { word is "ADD" | "REMEASURE" | "REMOVE" | "PART" | "STOCK" }

// Reads words such as "thickness=-3".
fn parse_deviations(words: [Str]) -> Deviations {
  if words.size > parts.max_measurements { fail Rejection(:too_many, "measurements") }
  var deviations = Map<Name, Deviation>()
  for word in words {
    (name, number) = split_pair(word, '=')
    deviation = Deviation.of(parse_number(number)) else fail bad_word(number)
    if deviations.put(parse_name(name), deviation) is not none { fail Rejection(:repeated, name) }
  }

  deviations
}

fn split_pair(word: Str, separator: Ascii) -> (Str, Str) {
  (left, some(right)) = word.cut(separator) else fail bad_word(word)
  if left.is_empty() or right.is_empty() { fail bad_word(word) }
  (left, right)
}

fn parse_name(word: Str) -> Name { Name.of(word) else fail bad_word(word) }
fn parse_serial(word: Str) -> Serial { Serial.of(word.upper_ascii()) else fail bad_word(word) }
fn parse_number(word: Str) -> Int { word.to_int() else fail bad_word(word) }

// The reply quotes the start of the word, with "?" for each byte that isn't printable ASCII.
fn bad_word(word: Str) -> Rejection {
  shown = word.bytes.first_items(100).map(byte => if byte is '!'..='~' { byte } else { '?' })
  Rejection(:bad, shown.utf8_lossy())
}
