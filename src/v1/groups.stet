// Lists of numbers, one for each key from 0 up, packed end to end. A graph's edges are kept this
// way, so that following them reads consecutive memory.

// The items of key k are `items[starts[k]..starts[k + 1]]`.
pub type Groups { pub readonly starts: List<Int>, pub readonly items: List<Int> }
  where starts.size > 0

// Groups (key, item) pairs by a counting sort. Each key's items keep their order. Only src/plain
// and tests call this, but no other module can build a `Groups`.
pub fn Groups.of_pairs(key_count: Size, pairs: [(Int, Int)]) -> Groups {
  var starts = List.filled(key_count + 1, 0), items = List.filled(pairs.size, 0)
  for (key, _) in pairs { starts[key] += 1 }
  for key in 0..key_count { starts[key + 1] += starts[key] }

  // Each group is filled from its end, which leaves its entry in `starts` at its beginning.
  for (key, item) in reverse pairs {
    starts[key] -= 1
    items[starts[key]] = item
  }

  Groups { starts, items }
}

pub spec fn Groups.is_graph(self) -> Bool {
  (every key in 0..@starts.size - 1 { 0 <= @starts[key] <= @starts[key + 1] <= @items.size })
    and every item in @items { 0 <= item < @starts.size - 1 }
}

// Rebuilds a graph from a file's copy of its fields. Returns none unless they make one.
pub fn Groups.of_saved_graph(take starts: List<Int>, take items: List<Int>) -> Groups? {
  claim if result is some(graph) { graph.is_graph() and graph.starts == old starts }

  is_graph = starts.first() == 0
    and starts.last() == items.size
    and starts.is_sorted()
    and items.all(item => 0 <= item < starts.size - 1)
  if is_graph { Groups { starts, items } } else { none }
}

pub fn Groups.key_count(self) -> Size { @starts.size - 1 }

pub fn Groups.at(self, key: Int) -> [Int] { @items[@starts[key]..@starts[key + 1]] }

test "each key has its items, in order" (small_pairs: List<(u8, Int)>) {
  pairs = small_pairs.map(((key, item)) => (Int(key) % 4, item))
  groups = Groups.of_pairs(4, pairs)
  for key in 0..groups.key_count() {
    expect groups.at(key) == pairs.filter(pair => pair.0 == key).map(pair => pair.1)
  }
}
