// Parses what a client sends into a Request. README.md describes the commands.
import ./designs { Design, Limit, Slot, Term, Tolerance, Weight }
import ./lots { SetCount }
import ./names { Name, Serial }
import ./parts { Deviation, Deviations }
import ./queries { Pin }
import ./rejection { Rejection }
import ./work { AskedLimit, Budget, plain_lot_units, plain_next_steps }

pub type Request =
  | add(serial: Serial, kind: Name, deviations: Deviations)
  | remeasure(serial: Serial, deviations: Deviations)
  | remove(serial: Serial)
  | part(serial: Serial)
  | stock(kind: Name)
  | design(name: Name, design: Design)
  | show(design: Name)
  | search(design: Name, pins: List<Pin>)
  | next(step_limit: Size)
  | lot(design: Name, count: SetCount, budget: Budget)
  | replace(serial: Serial)
  | check_draft(draft: Size)
  | commit(draft: Size, assembly: Name)
  | build(name: Name)
  | assembly(name: Name)

// A request that begins with this line goes on until a line that `ends_body`.
pub fn has_body(line: Str) -> Bool { line.words().first() == "DESIGN" }
pub fn ends_body(line: Str) -> Bool { line.trim() == "END" }

pub fn parse(line: Str, body: [Text]) -> Request {
  words = line.words().list()
  match words[..] {
    ["ADD", serial, kind, ..] =>
      :add(parse_serial(serial), parse_name(kind), parse_deviations(words[3..]))
    ["REMEASURE", serial, _, ..] => :remeasure(parse_serial(serial), parse_deviations(words[2..]))
    ["REMOVE", serial] => :remove(parse_serial(serial))
    ["PART", serial] => :part(parse_serial(serial))
    ["STOCK", kind] => :stock(parse_name(kind))
    ["DESIGN", name] => :design(parse_name(name), parse_design(body))
    ["SHOW", design] => :show(parse_name(design))
    ["SEARCH", design, ..] => :search(parse_name(design), words[2..].map(word => parse_pin(word)))
    ["NEXT"] => :next(plain_next_steps)
    ["NEXT", limit] => :next(parse_work_limit(limit))
    ["LOT", design, count] => :lot(parse_name(design), parse_count(count), Budget(plain_lot_units))
    ["LOT", design, count, limit] =>
      :lot(parse_name(design), parse_count(count), Budget(parse_work_limit(limit)))
    ["REPLACE", serial] => :replace(parse_serial(serial))
    ["CHECK", draft] => :check_draft(parse_draft_number(draft))
    ["COMMIT", draft, assembly] => :commit(parse_draft_number(draft), parse_name(assembly))
    ["BUILD", name] => :build(parse_name(name))
    ["ASSEMBLY", name] => :assembly(parse_name(name))
    [command, ..] if is_command(command) => fail Rejection(:usage, command)
    else => fail Rejection(:unknown, "command")
  }
}

fn is_command(word: Str) -> Bool {
  word is "ADD" | "REMEASURE" | "REMOVE" | "PART" | "STOCK" | "DESIGN" | "SHOW" | "SEARCH" | "NEXT"
    | "LOT" | "REPLACE" | "CHECK" | "COMMIT" | "BUILD" | "ASSEMBLY"
}

// Reads words such as "thickness=-3".
fn parse_deviations(words: [Str]) -> Deviations {
  if words.size > parts.max_measurements { fail Rejection(:too_many, "measurements") }
  var deviations = Map<Name, Deviation>()
  for word in words {
    (name, number) = split_pair(word, '=')
    deviation = Deviation.of(parse_number(number)) else fail bad_word(number)
    if deviations.put(parse_name(name), deviation) is not none { fail Rejection(:repeated, name) }
  }

  deviations
}

// Reads a word such as "front=C1".
fn parse_pin(word: Str) -> Pin {
  (slot, serial) = split_pair(word, '=')
  Pin { slot: parse_name(slot), serial: parse_serial(serial) }
}

// ## Designs

fn parse_design(body: [Text]) -> Design {
  var slots = List<Slot>(), tolerances = List<Tolerance>()
  for line in body {
    words = line.words().list()
    match words[..] {
      ["SLOT", name, kind] => {
        if slots.any(slot => slot.name == name) { fail Rejection(:repeated, name) }
        slots.push(Slot { name: parse_name(name), kind: parse_name(kind) })
      }
      ["TOLERANCE", name, range, _, ..] => {
        if tolerances.any(tolerance => tolerance.name == name) { fail Rejection(:repeated, name) }
        (low, high) = parse_range(range)
        terms = parse_terms(words[3..], slots)
        tolerances.push(Tolerance { name: parse_name(name), low, high, terms })
      }
      [keyword, ..] if keyword is "SLOT" | "TOLERANCE" => fail Rejection(:usage, keyword)
      [word, ..] => fail bad_word(word)
      [] => {}
    }
  }

  if slots.size > designs.max_slots { fail Rejection(:too_many, "slots") }
  if tolerances.size > designs.max_tolerances { fail Rejection(:too_many, "tolerances") }

  // A tolerance has a term, which names a slot, so this also refuses a design with no slots.
  if tolerances.is_empty() { fail Rejection(:too_few, "tolerances") }
  Design { slots, tolerances }
}

// Reads a word such as "-5..5".
fn parse_range(word: Str) -> (Limit, Limit) {
  (first, some(last)) = word.cut_text("..") else fail bad_word(word)
  (some(low), some(high)) = (parse_limit(first), parse_limit(last)) else fail bad_word(word)
  if low > high { fail bad_word(word) }
  (low, high)
}

fn parse_limit(word: Str) -> Limit? { Limit.of(try word.to_int()) }

// Reads words such as "front.thickness=3".
fn parse_terms(words: [Str], slots: [Slot]) -> List<Term> {
  if words.size > designs.max_terms { fail Rejection(:too_many, "terms") }
  var terms = List<Term>(), cells = Set<Text>()
  for word in words {
    (cell, number) = split_pair(word, '=')
    (slot_name, measurement) = split_pair(cell, '.')
    terms.push(Term {
      slot: designs.find_slot(slots, parse_name(slot_name)),
      measurement: parse_name(measurement),
      weight: Weight.of(parse_number(number)) else fail bad_word(number),
    })

    if not cells.add(cell) { fail Rejection(:repeated, cell) }
  }

  terms
}

// ## Words

fn split_pair(word: Str, separator: Ascii) -> (Str, Str) {
  (left, some(right)) = word.cut(separator) else fail bad_word(word)
  if left.is_empty() or right.is_empty() { fail bad_word(word) }
  (left, right)
}

fn parse_name(word: Str) -> Name { Name.of(word) else fail bad_word(word) }
fn parse_serial(word: Str) -> Serial { Serial.of(word.upper_ascii()) else fail bad_word(word) }
fn parse_draft_number(word: Str) -> Size { Size.of(parse_number(word)) else fail bad_word(word) }
fn parse_count(word: Str) -> SetCount { SetCount.of(parse_number(word)) else fail bad_word(word) }

fn parse_work_limit(word: Str) -> AskedLimit {
  AskedLimit.of(parse_number(word)) else fail bad_word(word)
}

fn parse_number(word: Str) -> Int { word.to_int() else fail bad_word(word) }

// The reply quotes the start of the word, with "?" for each byte that isn't printable ASCII.
fn bad_word(word: Str) -> Rejection {
  shown = word.bytes.first_items(100).map(byte => if byte is '!'..='~' { byte } else { '?' })
  Rejection(:bad, shown.utf8_lossy())
}
