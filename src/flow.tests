import ./graphs { graph_of, random_graph, reached_from }

test "branches that rejoin end a chapter, even with a loop across it or an ending inside it" {
  edges = [(0, 1), (0, 2), (1, 3), (2, 3), (2, 7), (3, 4), (3, 5), (4, 6), (5, 6), (5, 0), (8, 6)]
  flow = Flow.of(graph_of(9, edges))
  expect flow.gates.map(gate => flow.places[gate].scene).first_items(2) == [0, 3]
  expect flow.scene_places[7] < flow.scene_places[3] and flow.scene_places[8] == nothing
}

test "a way back into an earlier branch joins two chapters" {
  flow = Flow.of(graph_of(6, [(0, 1), (0, 2), (1, 3), (2, 3), (3, 4), (4, 5), (4, 1)]))
  expect flow.gates.map(gate => flow.places[gate].scene) == [0, 5]
}

test "facts only flow forward or around a region, and never around a gate" (seed: Int) {
  choices = random_graph(seed)
  flow = Flow.of(choices)
  reaches = List.filled_by(choices.key_count(), scene => reached_from(choices, scene))
  expect flow.scene_places.map(place => place != nothing) == reaches[0]
  expect flow.gates[0] == 0 and flow.gates.is_sorted()
  for place, here in flow.places {
    expect flow.scene_places[here.scene] == place and here.region <= place
    expect place == 0 or here.dominator < place
    for other in flow.places {
      is_in_loop = reaches[here.scene][other.scene] and reaches[other.scene][here.scene]
      expect (here.region == other.region) == is_in_loop
    }

    for scene in choices.at(here.scene) {
      target = flow.scene_places[scene]
      expect target > place or flow.places[target].region == here.region
      expect not flow.gates.any(gate => place < gate < target)
      if flow.gates.any(gate => target < gate <= place) {
        expect not reached_from(choices, 0, avoiding: Int(scene))[here.scene]
      }
    }
  }
}
