type Pick = Int where 0 <= it < 3
type Step = add(Pick, Pick) | remove(u8)
type Added { index: LinkIndex, source: NodeIndex, target: NodeIndex }

test "each node lists exactly its own links, even with loops and duplicates" (steps: List<Step>) {
  var graph = Graph.new(), model = List<Added>()
  nodes = List.filled_by(3, _ => graph.add_node() else panic("there's room"))
  for step in steps {
    match step {
      :add(from, to) => {
        index = graph.add_link(nodes[from], nodes[to], 1) else panic("there's room")
        model.insert(0, Added { index, source: nodes[from], target: nodes[to] })
      }
      :remove(pick) => if not model.is_empty() {
        graph.remove_link(model.remove(Int(pick) % model.size).index)
      }
    }

    newest_first = graph.links_oldest_first().reversed()
    expect newest_first.size == model.size
    for node in nodes {
      expect graph.outgoing(node) == newest_first.filter(link => graph.link(link).source == node)
      expect graph.incoming(node) == newest_first.filter(link => graph.link(link).target == node)
      expect graph.outgoing(node) == model.filter(it => it.source == node).map(it => it.index)
      expect graph.incoming(node) == model.filter(it => it.target == node).map(it => it.index)
    }
  }
}
