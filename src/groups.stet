// Lists of numbers, one for each key from 0 up, packed end to end. A graph's edges are kept this
// way, so that following them reads consecutive memory.

part proofs/groups

// The items of key k are `items[starts[k]..starts[k + 1]]`.
pub data Groups { starts: List<u32>, items: List<u32> }

// Groups (key, item) pairs by a counting sort. Each key's items keep their order.
pub fn Groups.of_pairs(key_count: Size, pairs: [(u32, u32)]) -> Groups {
  claim result.is_packed() and result.starts.size == key_count + 1
  claim every key in 0..key_count { result.items_of(key) == items_with(pairs, key) }

  var starts = List.filled(key_count + 1, u32(0)), items = List.filled(pairs.size, u32(0))
  for done, (key, _) in pairs {
    invariant starts.size == key_count + 1
    invariant every other, count in starts { count == items_with(pairs[..done], other).size }
    invariant every pair in pairs[..done] { pair.0 < key_count }

    if key >= key_count { panic("a pair has one of the keys") }
    starts[key] += 1
  }

  proof counting_keys(pairs, key_count)
  for key in 0..key_count {
    invariant starts.size == key_count + 1
    invariant every other, count in starts {
      count
        == if other <= key { count_below(pairs, other + 1) } else { items_with(pairs, other).size }
    }

    starts[key + 1] += starts[key]
  }

  // Each group is filled from its end, which leaves its entry in `starts` at its beginning.
  for left, (key, item) in reverse pairs {
    invariant starts.size == key_count + 1 and items.size == pairs.size
    invariant every other in 0..key_count + 1 {
      is_filled(pairs, left, other, starts[other], items)
    }

    spec (earlier_starts, earlier_items) = (starts, items)
    starts[key] -= 1
    items[starts[key]] = item
    proof filling(pairs, key_count, left, earlier_starts, earlier_items)
  }

  prove every key in 0..key_count + 1 { starts[key] == count_below(pairs, key) } by {
    prove is_filled(pairs, 0, key, starts[key], items)
  }

  Groups { starts, items }
}

pub spec fn items_with(pairs: [(u32, u32)], key: Int) -> [u32] {
  pairs.filter(pair => pair.0 == key).map(pair => pair.1)
}

// This is `at`, for any key.
pub spec fn Groups.items_of(self, key: Int) -> [u32] {
  if not 0 <= key < @starts.size - 1 or not @starts[key] <= @starts[key + 1] <= @items.size {
    return []
  }

  @items[@starts[key]..@starts[key + 1]]
}

// Says whether `items[at]` is one of a key's items.
pub spec fn Groups.has(self, key: Int, at: Int) -> Bool {
  0 <= key < @starts.size - 1 and @starts[key] <= at < @starts[key + 1] and at < @items.size
}

// Every item is in exactly one group.
pub spec fn Groups.is_packed(self) -> Bool {
  @starts.size > 0
    and @starts[0] == 0
    and @starts[@starts.size - 1] == @items.size
    and every later in 0..@starts.size {
      every earlier in 0..later { @starts[earlier] <= @starts[later] }
    }
}

// Twice a node's number has to fit in 32 bits.
pub const max_nodes = (1 << 31) - 1

pub spec fn Groups.forms_graph(self) -> Bool {
  @is_packed()
    and 1 < @starts.size <= max_nodes + 1
    and every item in @items { item < @starts.size - 1 }
}

// Says whether a file's copy of these fields makes a graph, whose items are all keys.
pub fn Groups.is_graph(self) -> Bool {
  claim never panics
  claim result == @forms_graph()

  @starts.first() == 0
    and @starts.last().map(last => Int(last)) == @items.size
    and @starts.is_sorted()
    and @starts.size - 1 <= max_nodes
    and (@items.max() else 0) < @starts.size - 1
}

pub fn Groups.key_count(self) -> Size { @starts.size - 1 }

pub inline fn Groups.at(self, key: Int) -> [u32] { @items[@starts[key]..@starts[key + 1]] }

test "each key has its items, in order" (small_pairs: List<(u8, u32)>) {
  pairs = small_pairs.map(((key, item)) => (u32(key) % 4, item))
  groups = Groups.of_pairs(4, pairs)
  for key in 0..groups.key_count() {
    expect groups.at(key) == pairs.filter(pair => pair.0 == key).map(pair => pair.1)
  }
}
