// Helpers for this folder's tests, and the small store that those of saves and ids start from.
import lapse { Collector, Expiry, LinkId, ObjectId }
import time { Date }

pub fn date(text: Str) -> Date { Date.parse(text) else panic("{text} isn't a date") }

pub fn through(text: Str) -> Expiry { Expiry.through(date(text)) }

pub fn save(store: Collector<Text>) -> List<u8> { store.save(text => copy text.bytes) }

pub fn load(bytes: [u8], run_number: u32) -> Collector<Text> {
  Collector<Text>.load(bytes, run_number, value => value.utf8())
}

pub data Audit {
  store: Collector<Text>,
  audit: ObjectId,
  receipt: ObjectId,
  letter: ObjectId,
  draft: ObjectId,
  audit_to_receipt: LinkId,
  audit_to_letter: LinkId,
  receipt_to_letter: LinkId,
  letter_to_receipt: LinkId,
}

pub fn Audit.new() -> Audit {
  var store = Collector<Text>.new(date("2027-01-08"), store_number: 1)
  audit = store.add_case("audit")
  (receipt, letter, draft) = (store.add("receipt"), store.add("letter"), store.add("draft"))
  audit_to_receipt = store.link(audit, receipt, through("2027-06-30"))
  audit_to_letter = store.link(audit, letter, through("2027-03-31"))
  receipt_to_letter = store.link(receipt, letter, through("2027-12-31"))
  letter_to_receipt = store.link(letter, receipt, Expiry.indefinite())
  Audit {
    store,
    audit,
    receipt,
    letter,
    draft,
    audit_to_receipt,
    audit_to_letter,
    receipt_to_letter,
    letter_to_receipt,
  }
}

pub fn Audit.objects(self) -> List<ObjectId> { [@audit, @receipt, @letter, @draft] }

pub fn Audit.links(self) -> List<LinkId> {
  [@audit_to_receipt, @audit_to_letter, @receipt_to_letter, @letter_to_receipt]
}
