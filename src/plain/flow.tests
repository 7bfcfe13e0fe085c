import ./graphs { random_graph, reached_from }

test "a loop is one region, and what can't be reached has no place" {
  flow = Flow.of(Groups.of_pairs(5, [(0, 3), (3, 1), (3, 4), (4, 3), (2, 1)]))
  expect flow.passages == [0, 3, 4, 1] and flow.places == [0, 3, none, 1, 2]
  expect flow.dominators == [0, 0, 1, 1]
  expect flow.region_starts == [0, 1, 3, 4]
}

test "facts only flow forward, or around a region" (seed: Int) {
  exits = random_graph(seed)
  flow = Flow.of(exits)
  reaches = List.filled_by(exits.key_count(), passage => reached_from(exits, passage))
  regions =
    List.filled_by(flow.passages.size, place => flow.region_starts.count(start => start <= place))

  expect flow.places.map(place => place is not none) == reaches[0]
  for place, passage in flow.passages {
    expect flow.places[passage] == place
    expect place == 0 or flow.dominators[place] < place
    for other_place, other in flow.passages {
      is_same_region = regions[place] == regions[other_place]
      has_edge = exits.at(passage).has(other)
      expect is_same_region == (reaches[passage][other] and reaches[other][passage])
      expect flow.entrances.at(other_place).has(place) == has_edge
      expect flow.loop_exits.at(place).has(other_place) == (has_edge and is_same_region)
      if has_edge { expect regions[place] <= regions[other_place] }
    }
  }
}
