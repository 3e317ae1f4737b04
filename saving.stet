// Turns a store into bytes, and bytes into a store. The caller keeps them wherever it likes.
part of lapse

// Returns the store as bytes for `load`. `write` gives the bytes of one value.
pub fn Collector.save(self, write: fn(T) -> List<u8>) -> List<u8> {
  snapshot.write(@snapshot(write))
}

fn Collector.snapshot(self, write: fn(T) -> List<u8>) -> Snapshot {
  Snapshot {
    store_number: @store_number,
    run: @run_number(),
    today: @dates.today(),
    objects: List.filled_by(@values.size, index => @saved_object(NodeIndex(index), write)),
    links: List.filled_by(@dates.graph.links.extent(), index => @saved_link(LinkIndex(index))),
    link_order: @dates.graph.links_oldest_first().map(link => u32(link)),
  }
}

fn Collector.saved_object(self, node: NodeIndex, write: fn(T) -> List<u8>) -> snapshot.Object? {
  value = try @values[Int(node)]
  handle = @dates.graph.nodes.handle(node)
  snapshot.Object {
    run: handle.run,
    generation: handle.generation,
    is_open_case: @dates.is_open_case(node),
    value: write(value),
  }
}

fn Collector.saved_link(self, index: LinkIndex) -> snapshot.Link? {
  if not @dates.graph.links.is_in_use(index) { return none }
  (handle, link) = (@dates.graph.links.handle(index), @dates.graph.link(index))
  snapshot.Link {
    run: handle.run,
    generation: handle.generation,
    source: u32(link.source),
    target: u32(link.target),
    expiry: link.expiry,
  }
}
