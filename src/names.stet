// Numbers names in the order in which they're first seen. It's a hash table with linear probing,
// and an index keeps a copy of it, so `first_slot` is part of the file's format.

// Name n is `bytes[starts[n]..starts[n + 1]]`.
pub type Names {
  pub readonly bytes: List<u8> = [],
  pub readonly starts: List<Int> = [0],
  pub readonly slots: List<Slot> = [Slot {}; 2],  // at most half are in use
}

// `entry` is 1 more than a name's number, or 0 if the slot is free.
pub data Slot { hash: u32 = 0, entry: u32 = 0 }

pub fn Names.new() -> Names { Names {} }

pub fn Names.count(self) -> Size { @starts.size - 1 }

pub fn Names.at(self, number: Int) -> [u8] { @bytes[@starts[number]..@starts[number + 1]] }

// Returns a name's hash for `number_of`, and starts to fetch its slot from memory.
pub inline fn Names.prepare(self, name: [u8]) -> u32 {
  hash = hash_of(name)
  @slots.prefetch(slot_for(hash, @slots.size))
  hash
}

// Returns a name's number, which is the old count if the name is new.
pub inline fn Names.number_of(edit self, name: [u8], hash: u32) -> u32 {
  var at = slot_for(hash, @slots.size)
  loop {
    slot = @slots[at]
    if slot.entry == 0 { return @add(name, hash, at) }
    if slot.hash == hash and is_same(@at(slot.entry - 1), name) { return slot.entry - 1 }
    at = next_slot(at, @slots.size)
  }
}

// Like `number_of`, but doesn't add a name that's new.
pub fn Names.find(self, name: [u8]) -> u32? {
  var at = first_slot(name, @slots.size)
  loop {
    entry = @slots[at].entry
    if entry == 0 { return none }
    if @at(entry - 1) == name { return entry - 1 }
    at = next_slot(at, @slots.size)
  }
}

inline fn is_same(a: [u8], b: [u8]) -> Bool {
  if a.size != b.size or not 8 <= a.size <= 16 { return a == b }
  (a.load_le64(0) == b.load_le64(0)) & (a.load_le64(a.size - 8) == b.load_le64(a.size - 8))
}

fn Names.add(edit self, name: [u8], hash: u32, at: Int) -> u32 {
  @bytes.extend(name)
  @starts.push(@bytes.size)
  @slots[at] = Slot { hash, entry: u32(@count()) }
  if 2 * @count() > @slots.size { @grow() }
  u32(@count() - 1)
}

fn Names.grow(edit self) {
  // Which slots are free can't be predicted, so the rest are first packed with no branch.
  var used = 0
  for at in 0..@slots.size {
    @slots[used] = @slots[at]
    used += Int(@slots[used].entry != 0)
  }

  var slots = List.filled(2 * @slots.size, Slot {})
  for slot in @slots[..used] {
    var at = slot_for(slot.hash, slots.size)
    while slots[at].entry != 0 { at = next_slot(at, slots.size) }
    slots[at] = slot
  }

  @slots = slots
}

// Returns where the search for a name begins.
pub fn first_slot(name: [u8], slot_count: Size) -> Size {
  claim never panics  // The count comes from a file.

  slot_for(hash_of(name), slot_count)
}

pub inline fn next_slot(slot: Size, slot_count: Size) -> Size {
  if slot + 1 < slot_count { slot + 1 } else { 0 }
}

// Slots rise with their hashes, so growing the table writes the new one in order.
inline fn slot_for(hash: u32, slot_count: Size) -> Size {
  Size((u64(hash) << 32).mul_high(u64(slot_count)))
}

inline fn hash_of(name: [u8]) -> u32 {
  var state = mixed(u64(name.size)), at = 0
  while at + 8 < name.size {
    state = mixed(state ^ name.load_le64(at))
    at += 8
  }

  last_word = if name.size >= 8 { name.load_le64(name.size - 8) } else { name.load_le64_padded() }
  u32(mixed(state ^ last_word) >> 32)
}

const multiplier: u64 = 0x9e37_79b9_7f4a_7c15

inline fn mixed(word: u64) -> u64 { (word *% multiplier) ^ word.mul_high(multiplier) }
