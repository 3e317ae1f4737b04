// Turns a store into bytes, and bytes into a store. The caller keeps them wherever it likes.
part of lapse

// Why a load was refused. The first that applies is given, and :stale_run has the save's run
// number.
pub type LoadRefusal = damaged | stale_run(u32) | rejected_value

LoadRefusal is Shown {
  fn text(self) -> Text {
    match self {
      :damaged => "the bytes aren't a whole, undamaged save"
      :stale_run(saved) => "the run number has to be greater than the save's, which is {saved}"
      :rejected_value => "the reader rejected a value in the save"
    }
  }
}

// Returns the store as bytes for `load`. `write` gives the bytes of one value.
pub fn Collector.save(self, write: fn(T) -> List<u8>) -> List<u8> {
  claim never panics
  claim terminates
  claim snapshot.is_save_of(result, @snapshot(write))

  snapshot.write(@snapshot(write))
}

fn Collector.snapshot(self, write: fn(T) -> List<u8>) -> Snapshot {
  claim never panics
  claim terminates
  claim result.is_sound() and @is_described_by(result) and result.run == @run_number()
  claim every i, slot in @values {
    if slot is some(value) {
      result.objects[i] is some(object) and object.value == write(value)
    }
  }

  Snapshot {
    store_number: @store_number,
    run: @run_number(),
    today: @dates.today(),
    objects: List.filled_by(@values.size, index => @saved_object(NodeIndex(index), write)),
    links: List.filled_by(@dates.graph.links.extent(), index => @saved_link(LinkIndex(index))),
    link_order: @dates.graph.links_oldest_first().map(link => u32(link)),
  }
}

fn Collector.saved_object(self, node: NodeIndex, write: fn(T) -> List<u8>) -> snapshot.Object? {
  value = try @values[Int(node)]
  handle = @dates.graph.nodes.handle(node)
  snapshot.Object {
    run: handle.run,
    generation: handle.generation,
    is_open_case: @dates.is_open_case(node),
    value: write(value),
  }
}

fn Collector.saved_link(self, index: LinkIndex) -> snapshot.Link? {
  if not @dates.graph.links.is_in_use(index) { return none }
  (handle, link) = (@dates.graph.links.handle(index), @dates.graph.link(index))
  snapshot.Link {
    run: handle.run,
    generation: handle.generation,
    source: u32(link.source),
    target: u32(link.target),
    expiry: link.expiry,
  }
}

// Makes a store from a save. `read` gives the value that some bytes stand for, or none to reject
// them.
//
// Never use a run number twice for one store, or an id from the first such run may find something
// from the second. The save's number plus one isn't safe, since a save may be loaded twice.
pub fn Collector.load(save: [u8], run_number: u32, read: fn([u8]) -> T?) -> Collector<T>
    fails LoadRefusal {
  claim never panics except [dates.shifted]
  claim terminates
  claim if snapshot.read(save) is some(saved) {
    if run_number <= saved.run {
      fails :stale_run(saved.run)
    } else if any slot in saved.objects { slot is some(object) and read(object.value) is none } {
      fails :rejected_value
    } else {
      succeeds
        and result.run_number() == run_number
        and result.is_described_by(saved)
        and every i, slot in saved.objects {
          if slot is some(object) { identical(result.values[i], read(object.value)) }
        }
    }
  } else {
    fails :damaged
  }

  saved = snapshot.read(save) else fail :damaged
  if run_number <= saved.run { fail :stale_run(saved.run) }
  values = read_values(saved, read) else fail :rejected_value
  Collector.restore(saved, run_number, values)
}

fn read_values<T: Owned>(saved: Snapshot, read: fn([u8]) -> T?) -> List<T?>? {
  claim never panics
  claim terminates
  claim (result is none)
    == any slot in saved.objects { slot is some(object) and read(object.value) is none }
  claim if result is some(values) {
    has_slots_of(values, saved) and every i, slot in saved.objects {
      if slot is some(object) { identical(values[i], read(object.value)) }
    }
  }

  var values = List<T?>()
  values.reserve(saved.objects.size)
  for at, slot in saved.objects {
    invariant values.size == at
    invariant every i, value in values { (value is none) == (saved.objects[i] is none) }
    invariant every i, value in values {
      if saved.objects[i] is some(object) { identical(value, read(object.value)) }
    }

    if slot is some(object) { values.push(try read(object.value)) } else { values.push(none) }
  }

  values
}

fn Collector.restore(saved: Snapshot, run_number: u32, take values: List<T?>) -> Collector<T> {
  proved require saved.is_sound() and run_number > saved.run and has_slots_of(values, saved)
  claim never panics except [dates.shifted]
  claim terminates
  claim result.is_described_by(saved) and result.run_number() == run_number
  claim identical(result.values, values)

  var restored = Graph.holding(
    run_number,
    nodes: saved.objects.map(slot => slot is not none),
    links: saved.links.map(slot => slot is not none),
  )

  put_back_nodes(edit restored, saved)
  put_back_links(edit restored, saved)
  nodes = restored.nodes.in_use()
  cases = nodes.filter(node => saved.objects[Int(node)]?.is_open_case == true)
  prove every node: NodeIndex {
    cases.has(node) == (saved.object(u32(node))?.is_open_case == true)
  }

  Collector {
    store_number: saved.store_number,
    dates: Dates.of(restored, saved.today, cases),
    values,
    size: nodes.size,
  }
}

fn put_back_nodes(edit restored: Graph, saved: Snapshot) {
  proved require saved.is_sound() and restored.nodes.run > saved.run
  proved require every node: NodeIndex {
    not restored.has_node(node)
      and restored.nodes.is_held(node) == (saved.object(u32(node)) is not none)
  }

  claim never panics
  claim terminates
  claim identical(restored.links, old restored.links)
    and has_only_filled(restored.nodes, old restored.nodes)
  claim every node: NodeIndex {
    is_saved_node(restored, saved, node) and restored.has_same_node(old restored, node)
  }

  for index, slot in saved.objects {
    invariant every node: NodeIndex {
      restored.has_same_node(old restored, node)
        and if Int(node) < index {
          is_saved_node(restored, saved, node)
        } else {
          restored.nodes.generation(node) == (old restored.nodes).generation(node)
        }
    }

    object = slot else continue
    handle = slots.Handle.of(NodeIndex(index), object.generation, object.run) else never
    restored.put_back_node(handle)
  }
}

fn put_back_links(edit restored: Graph, saved: Snapshot) {
  proved require saved.is_sound() and restored.links.run > saved.run
  proved require every node: NodeIndex { is_saved_node(restored, saved, node) }
  proved require every link: LinkIndex {
    not restored.has_link(link)
      and restored.links.is_held(link) == (saved.link(u32(link)) is not none)
  }

  claim never panics
  claim terminates
  claim restored.has_nodes_of(old restored) and has_only_filled(restored.links, old restored.links)
  claim every link: LinkIndex { is_saved_link(restored, saved, link) }

  for at, index in saved.link_order {
    invariant restored.has_nodes_of(old restored)
      and has_only_filled(restored.links, old restored.links)
    invariant every i in 0..at {
      is_saved_link(restored, saved, LinkIndex(saved.link_order[i]))
    }

    invariant every i in at..saved.link_order.size {
      restored.links.is_held(LinkIndex(saved.link_order[i]))
    }

    invariant every link: LinkIndex {
      if restored.has_link(link) { saved.link(u32(link)) is not none }
    }

    link = saved.links[index] else never
    handle = slots.Handle.of(LinkIndex(index), link.generation, link.run) else never
    restored.put_back_link(handle, NodeIndex(link.source), NodeIndex(link.target), link.expiry)
  }
}
