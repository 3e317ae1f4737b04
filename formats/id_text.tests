import ../tests/slips { slips }

test "any id's text is short and plain, and reads back only as its own kind" (
  kind: Kind,
  fields: Fields,
) {
  text = write(kind, fields)
  expect text.size <= 48 and text.bytes.all(c => c.is_letter() or c.is_digit() or c == '-')
  for other in Kind.all {
    expect read(other, text) == if other == kind { some(fields) } else { none }
  }
}

test "any id's text reads as none after any one slip" (kind: Kind, fields: Fields) {
  expect slips(write(kind, fields)).filter(slip => read(kind, slip) is not none) == []
}
