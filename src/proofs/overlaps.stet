// Why a sweep over the layers' edges finds the one that counts.

part of overlaps

spec fn are_edges_of(edges: [Edge], layers: [Layer]) -> Bool {
  (every edge in edges {
    layers.has(edge.layer) and edge.layer.period.from <= edge.time
  })
    and every layer in layers {
      edges.has(Edge { time: layer.period.from, layer })
        and edges.has(Edge { time: layer.period.until, layer })
    }
}

spec fn keeps_unended(kept: [Layer], all: [Layer], now: Moment) -> Bool {
  (every layer in kept { all.has(layer) })
    and every layer in all { layer.period.until <= now or kept.has(layer) }
}

// Between one edge and the next, the top of the heap is the layer that counts.
proof fn heap_has_uppermost(
  layers: [Layer],
  edges: [Edge],
  at: Size,
  started: [Layer],
  top: Layer?,
  time: Moment,
) {
  require are_edges_of(edges, layers), at < edges.size, edges[at].time <= time
  require every i, edge in edges { (i <= at) == (edge.time <= time) }
  require every edge in edges { edge.time <= edges[at].time or time < edge.time }
  require every layer in started { layers.has(layer) and layer.period.from <= time }
  require every i in 0..=at {
    edges[i].layer.period.until <= time or started.has(edges[i].layer)
  }

  require if top is some(found) {
    started.has(found)
      and edges[at].time < found.period.until
      and every layer in started { layer.index <= found.index }
  } else {
    started.is_empty()
  }

  claim is_uppermost(top?.index, layers, time)
}
