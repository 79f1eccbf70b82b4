// The names that clients choose. None can hold a space or any of the protocol's punctuation.

// The name of a design, slot, tolerance, measurement, kind of part or assembly.
pub type Name = Text where is_name(it)

// Serial numbers are kept in capitals, so that one part can't be entered under two spellings.
pub type Serial = Text where is_name(it) and it == it.upper_ascii()

fn is_name(text: Str) -> Bool {
  1 <= text.size <= 40 and text.bytes.all(c => c.is_letter() or c.is_digit() or c is '-' | '_')
}
