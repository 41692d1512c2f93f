// Settles which of several overlapping periods counts at each moment.

part proofs/overlaps

import ./period { Period }
import ./series { Series }

// A period, and its position in some list.
pub data Layer { index: Size, period: Period }

// A moment at which a layer starts or ends.
data Edge { time: Moment, layer: Layer }

// Returns the greatest index that covers each moment, or none where no layer does. It takes
// O(n log n) time, however the layers overlap.
pub fn uppermost(layers: [Layer]) -> Series<Size?> {
  claim every time: Moment { is_uppermost(result.at(time), layers, time) }

  edges = edges_of(layers)
  var found = Series<Size?>.new(none), started = Heap<Layer>()
  for done, edge in edges {
    invariant every layer in started.items() {
      layers.has(layer) and done > 0 and layer.period.from <= edges[done - 1].time
    }

    invariant every i in 0..done {
      edges[i].layer.period.until <= edges[done - 1].time or started.items().has(edges[i].layer)
    }

    invariant every time: Moment {
      if done == edges.size or time < edges[done].time {
        is_uppermost(found.at(time), layers, time)
      }
    }

    if edge.time < edge.layer.period.until { started.push(edge.layer, is_above) }
    drop_ended(edit started, edge.time)
    prove every time: Moment {
      if edge.time <= time and (done + 1 == edges.size or time < edges[done + 1].time) {
        is_uppermost(started.peek()?.index, layers, time)
      }
    } by {
      heap_has_uppermost(layers, edges, done, started.items(), started.peek(), time)
    }

    found.set(edge.time, started.peek()?.index)
  }

  found
}

// Returns the start and the end of each layer, oldest first.
fn edges_of(layers: [Layer]) -> List<Edge> {
  claim are_edges_of(result, layers)
  claim every j in 0..result.size {
    every i in 0..j { result[i].time <= result[j].time }
  }

  var edges = List<Edge>()
  for layer in layers {
    edges.push(Edge { time: layer.period.from, layer })
    edges.push(Edge { time: layer.period.until, layer })
  }

  edges.sorted_by(edge => edge.time)
}

// A layer that has ended can stay in the heap for as long as another is above it.
fn drop_ended(edit started: Heap<Layer>, now: Moment) {
  proved require is_heap(started.items(), is_above)
  claim is_heap(started.items(), is_above)
    and keeps_unended(started.items(), old started.items(), now)
  claim if started.peek() is some(top) {
    now < top.period.until and every layer in started.items() { layer.index <= top.index }
  }

  while started.peek() is some(top) and top.period.until <= now {
    decreases started.items().size

    _ = started.pop(is_above)
  }
}

fn is_above(layer: Layer, other: Layer) -> Bool { layer.index > other.index }

// Whether this is the greatest index that covers a moment, or is none if no layer does.
pub spec fn is_uppermost(found: Size?, layers: [Layer], time: Moment) -> Bool {
  index = found else return every layer in layers { not layer.period.has(time) }
  (any layer in layers { layer.index == index and layer.period.has(time) })
    and every layer in layers { layer.index <= index or not layer.period.has(time) }
}
