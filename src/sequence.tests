// A step's number picks a position among those that exist.
type Step = insert(u8) | remove(u8)

test "every copy keeps the items that a plain list had then" (steps: List<Step>) {
  var sequence = Sequence<Int>.new(), plain = List<Int>()
  var copies = List<(Sequence<Int>, List<Int>)>()
  for item, step in steps {
    match step {
      :insert(pick) => {
        position = Int(pick) % (plain.size + 1)
        sequence.insert(position, item)
        plain.insert(position, item)
      }
      :remove(pick) => if not plain.is_empty() {
        position = Int(pick) % plain.size
        sequence.remove(position)
        _ = plain.remove(position)
      }
    }

    copies.push((sequence, plain))
  }

  for (kept, expected) in copies {
    expect kept.slice(0, kept.size()) == expected
    for position, item in expected { expect kept.item_at(position) == item }
  }
}

fn counting_to(size: Size) -> Sequence<Int> {
  var sequence = Sequence<Int>.new()
  for item in 0..size { sequence.insert(item, item) }
  sequence
}

test "every slice and every boundary is found" {
  sequence = counting_to(30)
  for until in 0..=30 {
    expect sequence.count_leading(item => item < until) == until
    for from in 0..=until {
      expect sequence.slice(from, until) == List.filled_by(until - from, i => from + i)
    }
  }
}

fn depth(tree: Tree<Int>) -> Int {
  node = tree else return 0
  1 + max(depth(node.left), depth(node.right))
}

test "the tree stays shallow when it grows at one end and shrinks at the other" {
  var sequence = counting_to(4096)
  expect depth(sequence.root) <= 24
  for _ in 64..4096 { sequence.remove(0) }
  expect depth(sequence.root) <= 12
}
