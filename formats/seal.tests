test "a sealed body comes back as it was" (body: List<u8>) {
  expect seal(body).starts_with("lapse v1")
  expect unseal(seal(body)) == body
}

test "a seal shows a cut, an added byte or a changed one" (body: List<u8>, place: Size, byte: u8) {
  sealed = seal(body)
  at = place % sealed.size
  expect unseal(sealed[..at]) is none
  expect unseal(concat([sealed, [byte]])) is none
  expect unseal(concat([sealed[..at], [byte], sealed[at..]])) is none
  expect (unseal(concat([sealed[..at], [byte], sealed[at + 1..]])) is none) == (byte != sealed[at])
}

test "another format's mark is refused, even with a right checksum" {
  var sealed = seal("body")
  sealed.truncate(sealed.size - checksum_size)
  sealed[7] = '2'
  sealed.put_le64(crc.crc64(0, sealed))
  expect unseal(sealed) is none
}
