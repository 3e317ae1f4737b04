const alphabet = "0123456789abcdefghijklmnopqrstuvwxyzABCDEFGHIJKLMNOPQRSTUVWXYZ- +_é"

// Every text that has one character changed, added or dropped, or two different neighbors swapped.
pub fn slips(text: Str) -> List<Text> {
  var found = List<Text>()
  for at in 0..=text.size {
    (before, rest) = (text[..at], text[at..])
    if rest.size >= 1 { found.push("{before}{rest[1..]}") }
    if rest.size >= 2 { found.push("{before}{rest[1..2]}{rest[..1]}{rest[2..]}") }
    for letter in alphabet.chars {
      found.push("{before}{letter}{rest}")
      if rest.size >= 1 { found.push("{before}{letter}{rest[1..]}") }
    }
  }

  found.filter(slip => slip != text)
}
