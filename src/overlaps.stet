// Settles which of several overlapping periods counts at each moment.

import ./period { Period }
import ./series { Series }

// A period, and its position in some list.
pub data Layer { index: Size, period: Period }

// A moment at which a layer starts or ends.
data Edge { time: Moment, layer: Layer }

// Returns the greatest index that covers each moment, or none where no layer does. It takes
// O(n log n) time, however the layers overlap.
pub fn uppermost(layers: [Layer]) -> Series<Size?> {
  var found = Series<Size?>.new(none), started = Heap<Layer>()
  for edge in edges_of(layers) {
    if edge.time < edge.layer.period.until { started.push(edge.layer, is_above) }
    drop_ended(edit started, edge.time)
    found.set(edge.time, started.peek()?.index)
  }

  found
}

// Returns the start and the end of each layer, oldest first.
fn edges_of(layers: [Layer]) -> List<Edge> {
  var edges = List<Edge>()
  for layer in layers {
    edges.push(Edge { time: layer.period.from, layer })
    edges.push(Edge { time: layer.period.until, layer })
  }

  edges.sorted_by(edge => edge.time)
}

// A layer that has ended can stay in the heap for as long as another is above it.
fn drop_ended(edit started: Heap<Layer>, now: Moment) {
  while started.peek() is some(top) and top.period.until <= now { _ = started.pop(is_above) }
}

fn is_above(layer: Layer, other: Layer) -> Bool { layer.index > other.index }
