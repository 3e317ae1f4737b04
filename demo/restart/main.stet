// Opens a case for each argument, in a store that lasts from one start to the next.
import io
import lapse { Collector }
import time { Date }

const store_file: Path = "store.save"
const run_file: Path = "store.run"
const lock_file: Path = "store.lock"

data BadRunFile {}

fn number_after(count: [u8]) -> u32? {
  last = try u32.of(try count.to_int())
  last.checked_add(1)
}

// The count is on disk before it's used, so no crash can give a number out twice. Never delete this
// file or restore it from a backup, even when you restore an older save.
fn next_run_number() -> u32 {
  var number: u32 = 0
  io.update(run_file, f: saved => {
    number = number_after(saved else "0") else fail BadRunFile {}
    copy "{number}".bytes
  })

  number
}

fn to_bytes(store: Collector<Text>) -> List<u8> { store.save(text => copy text.bytes) }

// Even the first start loads a save, of an empty store. If it used a new store as run 0, and
// crashed before saving, the next start would be run 0 too.
fn open_store() -> Collector<Text> {
  bytes = io.read(store_file) catch io.Error { reason: :missing, .. } {
    to_bytes(Collector.new(Date { year: 2027, month: 1, day: 8 }, store_number: 1))
  }

  Collector<Text>.load(bytes, next_run_number(), value => value.utf8())
}

fn main() {
  // No id is printed until the store has been saved.
  claim before Console.print(_) { io.save(path: store_file) returned _ }

  // Starts take turns, from loading to saving. The lock goes when its start ends, even by a crash.
  // It needs a file of its own, since each save replaces the store's.
  turn = io.open_to_write(lock_file, durable: false)
  turn.lock()

  var store = open_store()
  var cases = store.open_cases()
  for name in Env.args() { cases.push(store.add_case("{name}")) }

  // This writes and syncs a new file, and then renames it, so a crash leaves the old save or the
  // new. A start that only lists saves too, in case the last one crashed before it had synced.
  io.save(store_file, to_bytes(store))

  // A slow reader of the output mustn't hold up other starts.
  _ = take turn
  for id in cases {
    if store.get(id) is some(name) { Console.print("{id} is the {name}") }
  }
}
