// The text of an id, such as obj-00000001-00000000-00000002-00000001-69fc. Callers write these down
// and keep them for years, so the format can't change.
//
// After the kind come the store's number, the run, the slot and its generation, and then a check.
// Every part has a fixed width, so adding or dropping a character gives a text of the wrong size.

pub table Kind | prefix: Str | tag: u8 {
  object       | "obj"       | 1
  link         | "lnk"       | 2
}

pub data Fields { store_number: u32, run: u32, index: u32, generation: u32 }

// The check is the remainder of the whole id, read as one number. Changing a hex digit moves that
// number by d × 16^k, and swapping two moves it by 15 × d × 16^k, where d is from 1 to 15. No prime
// above 15 divides either, so the remainder changes.
const prime = 65_521

fn check(kind: Kind, fields: Fields) -> Int {
  var remainder = Int(kind.tag)
  for field in [fields.store_number, fields.run, fields.index, fields.generation] {
    remainder = (remainder * (1 << 32) + Int(field)) % prime
  }

  remainder
}

pub fn write(kind: Kind, fields: Fields) -> Text {
  claim never panics
  claim terminates

  Fields { store_number, run, index, generation } = fields
  numbers = "{store_number.hex(8)}-{run.hex(8)}-{index.hex(8)}-{generation.hex(8)}"
  "{kind.prefix}-{numbers}-{check(kind, fields).hex(4)}"
}

// Accepts nothing but the very text that `write` gives.
pub fn read(kind: Kind, text: Str) -> Fields? {
  claim never panics
  claim terminates
  claim if result is some(fields) { write(kind, fields) == text }

  fields = Fields {
    store_number: try field_at(text, 4),
    run: try field_at(text, 13),
    index: try field_at(text, 22),
    generation: try field_at(text, 31),
  }

  if write(kind, fields) == text { fields } else { none }
}

fn field_at(text: [u8], start: u8) -> u32? {
  digits = try text.slice(start, Int(start) + 8)
  u32.of(try digits.parse_digits(16))
}
