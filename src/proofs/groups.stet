part of groups

// Why the counting sort puts each item in its key's group.

spec fn count_below(pairs: [(u32, u32)], key: Int) -> Int { pairs.count(pair => pair.0 < key) }

spec fn are_counted(pairs: [(u32, u32)], key_count: Int) -> Bool {
  count_below(pairs, 0) == 0
    and count_below(pairs, key_count) == pairs.size
    and (every key in 0..key_count + 1 {
      count_below(pairs, key + 1) == count_below(pairs, key) + items_with(pairs, key).size
    })
    and every later in 0..key_count + 2 {
      every earlier in 0..later { count_below(pairs, earlier) <= count_below(pairs, later) }
    }
}

proof fn counting_keys(pairs: [(u32, u32)], key_count: Int) {
  require every pair in pairs { pair.0 < key_count }
  claim are_counted(pairs, key_count) and items_with(pairs, key_count).size == 0
}

// The end of a key's group has its items from `pairs[left..]`.
spec fn is_filled(pairs: [(u32, u32)], left: Int, key: Int, start: Int, items: [u32]) -> Bool {
  0 <= left <= pairs.size
    and start == count_below(pairs, key) + items_with(pairs[..left], key).size
    and start <= count_below(pairs, key + 1) <= items.size
    and items[start..count_below(pairs, key + 1)] == items_with(pairs[left..], key)
}

proof fn filling(pairs: [(u32, u32)], key_count: Int, at: Int, starts: [u32], items: [u32]) {
  require 0 <= at < pairs.size and pairs[at].0 < key_count and are_counted(pairs, key_count)
  require starts.size == key_count + 1 and items.size == pairs.size
  require every key in 0..key_count + 1 { is_filled(pairs, at + 1, key, starts[key], items) }
  require 0 < starts[pairs[at].0] <= items.size
  claim every key in 0..key_count + 1 {
    is_filled(
      pairs,
      at,
      key,
      starts[key] - Int(key == pairs[at].0),
      items.with_item_at(starts[pairs[at].0] - 1, pairs[at].1),
    )
  } by {
    (own, item) = pairs[at]
    prove is_filled(pairs, at + 1, key, starts[key], items)
      and is_filled(pairs, at + 1, own, starts[own], items)
    prove items_with(pairs[at..], key)
      == if key == own {
        [item] + items_with(pairs[at + 1..], key)
      } else {
        items_with(pairs[at + 1..], key)
      }
  }
}

pub proof fn items_come_from_pairs(pairs: [(u32, u32)], key: Int) {
  claim every item in items_with(pairs, key) {
    any pair in pairs { pair.0 == key and pair.1 == item }
  }

  claim every pair in pairs {
    if pair.0 == key { items_with(pairs, key).has(pair.1) }
  }
}

pub proof fn items_keep_their_order(pairs: [(u32, u32)], key: Int) {
  require every later in 0..pairs.size {
    every earlier in 0..later { pairs[earlier].1 < pairs[later].1 }
  }

  claim every later in 0..items_with(pairs, key).size {
    every earlier in 0..later {
      items_with(pairs, key)[earlier] < items_with(pairs, key)[later]
    }
  }

  decreases pairs.size

  if pairs.last() is some(last) {
    rest = pairs[..pairs.size - 1]
    items_keep_their_order(rest, key)
  }
}
