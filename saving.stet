// Turns a store into bytes, and bytes into a store. The caller keeps them wherever it likes.
part of lapse

// Why a load was refused. The first that applies is given, and :stale_run has the save's run
// number.
pub type LoadRefusal = damaged | stale_run(u32) | rejected_value

LoadRefusal is Shown {
  fn text(self) -> Text {
    match self {
      :damaged => "the bytes aren't a whole, undamaged save"
      :stale_run(saved) => "the run number has to be greater than the save's, which is {saved}"
      :rejected_value => "the reader rejected a value in the save"
    }
  }
}

// Returns the store as bytes for `load`. `write` gives the bytes of one value.
pub fn Collector.save(self, write: fn(T) -> List<u8>) -> List<u8> {
  snapshot.write(@snapshot(write))
}

fn Collector.snapshot(self, write: fn(T) -> List<u8>) -> Snapshot {
  Snapshot {
    store_number: @store_number,
    run: @run_number(),
    today: @dates.today(),
    objects: List.filled_by(@values.size, index => @saved_object(NodeIndex(index), write)),
    links: List.filled_by(@dates.graph.links.extent(), index => @saved_link(LinkIndex(index))),
    link_order: @dates.graph.links_oldest_first().map(link => u32(link)),
  }
}

fn Collector.saved_object(self, node: NodeIndex, write: fn(T) -> List<u8>) -> snapshot.Object? {
  value = try @values[Int(node)]
  handle = @dates.graph.nodes.handle(node)
  snapshot.Object {
    run: handle.run,
    generation: handle.generation,
    is_open_case: @dates.is_open_case(node),
    value: write(value),
  }
}

fn Collector.saved_link(self, index: LinkIndex) -> snapshot.Link? {
  if not @dates.graph.links.is_in_use(index) { return none }
  (handle, link) = (@dates.graph.links.handle(index), @dates.graph.link(index))
  snapshot.Link {
    run: handle.run,
    generation: handle.generation,
    source: u32(link.source),
    target: u32(link.target),
    expiry: link.expiry,
  }
}

// Makes a store from a save. `read` gives the value that some bytes stand for, or none to reject
// them.
//
// Never use a run number twice for one store, or an id from the first such run may find something
// from the second. The save's number plus one isn't safe, since a save may be loaded twice.
pub fn Collector.load(save: [u8], run_number: u32, read: fn([u8]) -> T?) -> Collector<T>
    fails LoadRefusal {
  saved = snapshot.read(save) else fail :damaged
  if run_number <= saved.run { fail :stale_run(saved.run) }

  var values = List<T?>()
  values.reserve(saved.objects.size)
  for slot in saved.objects {
    if slot is some(object) {
      values.push(read(object.value) else fail :rejected_value)
    } else {
      values.push(none)
    }
  }

  restored = restore_graph(saved, run_number)
  nodes = restored.nodes.in_use()
  cases = nodes.filter(node => saved.objects[Int(node)]?.is_open_case == true)
  Collector {
    store_number: saved.store_number,
    dates: Dates.of(restored, saved.today, cases),
    values,
    size: nodes.size,
  }
}

fn restore_graph(saved: Snapshot, run: u32) -> Graph {
  var restored = Graph.holding(
    run,
    nodes: saved.objects.map(slot => slot is not none),
    links: saved.links.map(slot => slot is not none),
  )

  for index, slot in saved.objects {
    object = slot else continue
    restored.put_back_node(
      slots.Handle.of(NodeIndex(index), object.generation, object.run) else never
    )
  }

  for index in saved.link_order {
    link = saved.links[index] else never
    handle = slots.Handle.of(LinkIndex(index), link.generation, link.run) else never
    restored.put_back_link(handle, NodeIndex(link.source), NodeIndex(link.target), link.expiry)
  }

  restored
}
