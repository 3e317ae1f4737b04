// Saves that earlier versions wrote. Every later one has to load them, so never change a sample.
import codec
import lapse { Expiry, Link, LinkId, ObjectId }
import ./audit { date, load, through }

// Store 7 in run 3. It has ids from two runs, and slots that are vacant or were used twice.
const version_1 = """
  6c61707365207631760000000000000086bd30076424738882ad8888e11a044c0b03638536041732
  076428ba7bf1030003011bffffffffe08536041732076428ba7bf1010000031ab04c0b0764843604
  07649491d4d301004561756469740184360407649491d4d30303446d656d6f00e084360407649491
  d4d30100457265c3a77500420200381c256c92168e27
  """

fn object(text: Str) -> ObjectId {
  ObjectId.parse(text) else panic("{text} isn't an object's id")
}

fn link(text: Str) -> LinkId { LinkId.parse(text) else panic("{text} isn't a link's id") }

test "a save from the first version loads, and the ids that were written down still work" {
  bytes = codec.from_hex(version_1.replace("\n", "")) else panic("the sample is in hex")
  expect load(bytes, 3) fails :stale_run(3)

  store = load(bytes, 4)
  audit = object("obj-00000007-00000000-00000000-00000001-7d1d")
  receipt = object("obj-00000007-00000000-00000003-00000001-7fc0")
  memo = object("obj-00000007-00000003-00000001-00000003-cf61")
  expect store.store_number == 7 and store.today() == date("2027-01-09") and store.size == 3
  expect [audit, receipt, memo].filter_map(id => store.get(id)) == ["audit", "reçu", "memo"]
  expect store.open_cases() == [audit] and store.last_day(receipt) == through("2027-06-30")

  hold = link("lnk-00000007-00000000-00000002-00000001-0e54")
  citation = link("lnk-00000007-00000003-00000000-00000003-5df5")
  expect store.links_from(audit) == [
    Link { id: citation, source: audit, target: memo, expiry: Expiry.indefinite() },
    Link { id: hold, source: audit, target: receipt, expiry: through("2027-06-30") },
  ]

  expect not store.has(object("obj-00000007-00000000-00000001-00000001-7dfe"))
  expect store.get_link(link("lnk-00000007-00000000-00000000-00000001-0c92")) is none
}
