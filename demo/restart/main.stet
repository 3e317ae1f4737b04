// Opens a case for each argument, in a store that lasts from one start to the next.
import io
import lapse { Collector }
import time { Date }

const store_file: Path = "store.save"
const run_file: Path = "store.run"

data BadRunFile {}

fn number_after(count: [u8]) -> u32? {
  last = try u32.of(try count.to_int())
  last.checked_add(1)
}

// The count is on disk before it's used, so no crash can give a number out twice. Never delete this
// file or restore it from a backup, even when you restore an older save.
fn next_run_number() -> u32 {
  var number: u32 = 0
  io.update(run_file, f: saved => {
    number = number_after(saved else "0") else fail BadRunFile {}
    copy "{number}".bytes
  })

  number
}

fn to_bytes(store: Collector<Text>) -> List<u8> { store.save(text => copy text.bytes) }

// Even the first start loads a save, of an empty store. If it used a new store as run 0, and
// crashed before saving, the next start would be run 0 too.
fn open_store() -> Collector<Text> {
  bytes = io.read(store_file) catch io.Error { reason: :missing, .. } {
    to_bytes(Collector.new(Date { year: 2027, month: 1, day: 8 }, store_number: 1))
  }

  Collector<Text>.load(bytes, next_run_number(), value => value.utf8())
}

fn main() {
  // No id is printed until the store has been saved.
  claim before Console.print(_) { io.save(path: store_file) returned _ }

  var store = open_store()
  for id in store.open_cases() {
    if store.get(id) is some(name) { Console.print("{id} is the {name}") }
  }

  for name in Env.args() { Console.print("{store.add_case("{name}")} is the {name}") }

  // This writes and syncs a new file, and then renames it, so a crash leaves the old save or the
  // new.
  io.save(store_file, to_bytes(store))
}
