// Saves that were changed on purpose, and given a new seal so that the change doesn't show.
import lapse { Collector, Expiry }
import ../formats/seal
import ./audit { Audit, date, load, save }

fn real_body() -> List<u8> {
  var ours = Audit.new()
  ours.store.unlink(ours.audit_to_letter)
  _ = ours.store.advance(date("2027-01-09"))
  seal.unseal(save(load(save(ours.store), 1))) else panic("that was just sealed")
}

// Whatever loads has to be a store like any other.
fn try_loading(body: [u8]) {
  var store = Collector<Text>.load(seal.seal(body), 1000, value => value.utf8_lossy()) catch e {
    expect e is :damaged or (e is :stale_run(saved) and saved >= 1000)
    return
  }

  objects = store.objects()
  expect objects.size == store.size
  for id in objects {
    last_day = store.last_day(id) else panic("it's listed")
    offers = store.links_to(id).map(link => {
      expect link.expiry >= Expiry.through(store.today())
      min(link.expiry, store.last_day(link.source) else panic("a link has both its ends"))
    })

    best = offers.max() else Expiry.through(store.today())
    expect last_day == if store.is_open_case(id) { Expiry.indefinite() } else { best }
    expect store.chain(id) is not none or last_day == Expiry.through(store.today())
  }

  expect not objects.has(store.add("memo"))
  for id in store.open_cases() { store.close_case(id) }
  expect store.advance(date("9999-12-31")).size == objects.size + 1
}

test "a save with any one byte forged is refused, or gives a sound store" {
  body = real_body()
  byte = u8(each(0..256))
  for at in 0..body.size { try_loading(concat([body[..at], [byte], body[at + 1..]])) }
}

test "so is one with any stretch replaced" (place: Size, dropped: u8, added: List<u8>) {
  body = real_body()
  at = place % body.size
  try_loading(concat([body[..at], added, body[min(at + dropped % 16, body.size)..]]))
}

// In Stet's binary format, each of these starts a text, a list or a record of a size that follows.
test "a save that claims a huge size is refused without taking the memory" {
  body = real_body()
  start = each(u8(95), 127, 159, 191)
  size = each(u64(1) << 32, u64(1) << 56, u64(1) << 62)
  head = if size < 1 << 56 {
    concat([[start - 3], size.le_bytes()[..5]])
  } else {
    concat([[start], size.le_bytes()])
  }

  for at in 0..body.size { try_loading(concat([body[..at], head, body[at + 1..]])) }
}
