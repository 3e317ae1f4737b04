// Ids as text, for callers to write down. Reading one needs no store.
part of lapse

pub ObjectId is Shown {
  fn text(self) -> Text {
    claim never panics
    claim terminates

    id_text.write(:object, id_fields(@store_number, @handle))
  }
}

pub LinkId is Shown {
  fn text(self) -> Text {
    claim never panics
    claim terminates

    id_text.write(:link, id_fields(@store_number, @handle))
  }
}

// Returns none unless this is exactly the text of an object's id, so a slip in retyping is caught.
pub fn ObjectId.parse(text: Str) -> ObjectId? {
  claim never panics
  claim terminates
  claim if result is some(id) { id.text() == text }

  id_text.Fields { store_number, run, index, generation } = try id_text.read(:object, text)
  ObjectId { store_number, handle: try slots.Handle.of(NodeIndex(index), generation, run) }
}

// The same for a link's id.
pub fn LinkId.parse(text: Str) -> LinkId? {
  claim never panics
  claim terminates
  claim if result is some(id) { id.text() == text }

  id_text.Fields { store_number, run, index, generation } = try id_text.read(:link, text)
  LinkId { store_number, handle: try slots.Handle.of(LinkIndex(index), generation, run) }
}

fn id_fields<T: Plain>(store_number: u32, handle: slots.Handle<T>) -> id_text.Fields {
  id_text.Fields {
    store_number,
    run: handle.run,
    index: u32(handle.index),
    generation: handle.generation,
  }
}
