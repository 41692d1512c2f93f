// A list whose copies share their structure. A copy takes constant time, and an edit replaces only
// the nodes along one path, so keeping the list as it was before each edit costs O(log n) memory.
//
// It's a weight-balanced tree, since the sizes that find a position can then keep the balance too.

pub type Sequence<T: Owned + Copy> { root: Tree<T> }

type Tree<T: Owned + Copy> = Frozen<Node<T>>?

type Node<T: Owned + Copy> { left: Tree<T>, item: T, right: Tree<T>, size: Size }
  claim @size == size_of(@left) + 1 + size_of(@right)
  claim is_balanced(size_of(@left), size_of(@right))

// The items in order, which is what the claims are about.
pub spec fn Sequence.items(self) -> [T] { items_of(@root) }

pub fn Sequence.new() -> Sequence<T> {
  claim result.items().is_empty()

  Sequence { root: none }
}

pub fn Sequence.size(self) -> Size {
  claim result == @items().size

  size_of(@root)
}

pub fn Sequence.item_at(self, position: Int) -> T {
  require 0 <= position < @size()
  claim identical(result, @items()[position])

  item_in(@root, position)
}

// Returns the items from position `from` up to, but not including, `until`.
pub fn Sequence.slice(self, from: Int, until: Int) -> List<T> {
  require 0 <= from <= until <= @size()
  claim identical(result, @items()[from..until])

  var found = List<T>()
  collect(@root, from, until, edit found)
  found
}

// Counts the items that pass a test, by binary search. They have to come before all that fail it.
pub fn Sequence.count_leading(self, passes: pure fn(T) -> Bool) -> Size {
  claim result <= @items().size
  claim result == 0 or passes(@items()[result - 1])
  claim result == @items().size or not passes(@items()[result])

  count_leading_in(@root, passes)
}

pub fn Sequence.insert(edit self, position: Int, take item: T) {
  require 0 <= position <= @size()
  claim identical(
    @items(),
    (old self).items()[..position] + [old item] + (old self).items()[position..],
  )

  @root = inserted(@root, position, item)
}

pub fn Sequence.remove(edit self, position: Int) {
  require 0 <= position < @size()
  claim identical(@items(), (old self).items().without(position))

  @root = removed(@root, position)
}

spec fn items_of<T: Owned + Copy>(tree: Tree<T>) -> [T] {
  claim result.size == size_of(tree)

  node = tree else return []
  items_of(node.left) + [node.item] + items_of(node.right)
}

fn size_of<T: Owned + Copy>(tree: Tree<T>) -> Size { tree?.size else 0 }

fn item_in<T: Owned + Copy>(tree: Tree<T>, position: Int) -> T {
  proved require 0 <= position < size_of(tree)
  claim identical(result, items_of(tree)[position])

  node = tree else panic("the position is inside the tree")
  middle = size_of(node.left)
  if position < middle { return item_in(node.left, position) }
  if position > middle { return item_in(node.right, position - middle - 1) }
  node.item
}

fn collect<T: Owned + Copy>(tree: Tree<T>, from: Int, until: Int, edit found: List<T>) {
  proved require 0 <= from <= until <= size_of(tree)
  claim identical(found, old found + items_of(tree)[from..until])

  node = tree else return
  middle = size_of(node.left)
  if from < middle { collect(node.left, from, min(until, middle), edit found) }
  if from <= middle < until { found.push(node.item) }
  if until > middle + 1 {
    collect(node.right, max(from - middle - 1, 0), until - middle - 1, edit found)
  }
}

fn count_leading_in<T: Owned + Copy>(tree: Tree<T>, passes: pure fn(T) -> Bool) -> Size {
  claim result <= size_of(tree)
  claim result == 0 or passes(items_of(tree)[result - 1])
  claim result == size_of(tree) or not passes(items_of(tree)[result])

  node = tree else return 0
  if not passes(node.item) { return count_leading_in(node.left, passes) }
  size_of(node.left) + 1 + count_leading_in(node.right, passes)
}

fn inserted<T: Owned + Copy>(tree: Tree<T>, position: Int, item: T) -> Tree<T> {
  proved require 0 <= position <= size_of(tree)
  claim size_of(result) == size_of(tree) + 1
  claim identical(
    items_of(result),
    items_of(tree)[..position] + [item] + items_of(tree)[position..],
  )

  node = tree else return joined(none, item, none)
  middle = size_of(node.left)
  if position <= middle {
    rebalanced(inserted(node.left, position, item), node.item, node.right)
  } else {
    rebalanced(node.left, node.item, inserted(node.right, position - middle - 1, item))
  }
}

fn removed<T: Owned + Copy>(tree: Tree<T>, position: Int) -> Tree<T> {
  proved require 0 <= position < size_of(tree)
  claim size_of(result) == size_of(tree) - 1
  claim identical(items_of(result), items_of(tree).without(position))

  node = tree else panic("the position is inside the tree")
  middle = size_of(node.left)
  if position < middle {
    rebalanced(removed(node.left, position), node.item, node.right)
  } else if position > middle {
    rebalanced(node.left, node.item, removed(node.right, position - middle - 1))
  } else if node.right is none {
    node.left
  } else {
    rebalanced(node.left, item_in(node.right, 0), removed(node.right, 0))
  }
}

// A tree's weight is its size plus one. Neither side of a node may weigh over three times as much
// as the other, so each level holds at most three quarters of the weight above it.
spec fn is_balanced(left_size: Int, right_size: Int) -> Bool {
  left_size + 1 <= 3 * (right_size + 1) and right_size + 1 <= 3 * (left_size + 1)
}

fn weight<T: Owned + Copy>(tree: Tree<T>) -> Int { size_of(tree) + 1 }

// Joins two trees that were in balance until one of them gained or lost an item.
fn rebalanced<T: Owned + Copy>(take left: Tree<T>, item: T, take right: Tree<T>) -> Tree<T> {
  proved require weight(left) <= 3 * weight(right) + 3 and weight(right) <= 3 * weight(left) + 3
  claim size_of(result) == size_of(old left) + 1 + size_of(old right)
  claim identical(items_of(result), items_of(old left) + [item] + items_of(old right))

  if right is some(heavy) and weight(right) > 3 * weight(left) {
    if heavy.left is some(inner) and weight(heavy.left) >= 2 * weight(heavy.right) {
      joined(
        joined(left, item, inner.left),
        inner.item,
        joined(inner.right, heavy.item, heavy.right),
      )
    } else {
      joined(joined(left, item, heavy.left), heavy.item, heavy.right)
    }
  } else if left is some(heavy) and weight(left) > 3 * weight(right) {
    if heavy.right is some(inner) and weight(heavy.right) >= 2 * weight(heavy.left) {
      joined(
        joined(heavy.left, heavy.item, inner.left),
        inner.item,
        joined(inner.right, item, right),
      )
    } else {
      joined(heavy.left, heavy.item, joined(heavy.right, item, right))
    }
  } else {
    joined(left, item, right)
  }
}

fn joined<T: Owned + Copy>(take left: Tree<T>, item: T, take right: Tree<T>) -> Tree<T> {
  proved require is_balanced(size_of(left), size_of(right))
  claim size_of(result) == size_of(old left) + 1 + size_of(old right)
  claim identical(items_of(result), items_of(old left) + [item] + items_of(old right))

  size = size_of(left) + 1 + size_of(right)
  Frozen.of(Node { left, item, right, size })
}
