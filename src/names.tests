fn Names.numbered(edit self, name: [u8]) -> u32 { @number_of(name, @prepare(name)) }

test "names are numbered as a Map would number them" (words: List<List<u8>>) {
  var names = Names.new(), plain = Map<List<u8>, ()>()
  for word in words + words {
    expect (names.find(word) is not none) == plain.has(word)
    number = names.numbered(word)
    expect names.find(word) == number
    expect number == plain.position_or_insert(word, ()) and names.at(number) == word
  }

  expect names.count() == plain.size
}

test "names that are much alike don't crowd into the same slots" {
  prefix = each("", "scene_", "a_long_name_for_a_chapter.")
  suffix = each("", ".after_the_miller_is_found")
  var names = Names.new(), probes = 0
  for n in 0..5000 { expect names.numbered("{prefix}{n}{suffix}") == n }
  for n in 0..5000 {
    var slot = first_slot(names.at(n), names.slots.size)
    while names.slots[slot].entry != n + 1 {
      slot = next_slot(slot, names.slots.size)
      probes += 1
    }
  }

  expect probes < 2500
}

test "the hash is the one that saved indexes have" {
  expect ["inn", "miller_dead", "the_constable_is_guilty"].map(name => hash_of(name))
    == [2_516_435_891, 206_011_334, 2_543_515_977]
}

test "names that differ in any one byte aren't the same" {
  name = List.filled(each(1..20), u8('a'))
  expect is_same(name, name) and not is_same(name, name[1..])
  for at in 0..name.size {
    var other = copy name
    other[at] = 'b'
    expect not is_same(name, other)
  }
}
