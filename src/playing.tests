import ./graphs { graph_of }

fn spot(scene: Size, position: Size) -> Spot { Spot { scene, position } }

// Two scenes with two lines of body each, and a choice from each to the second.
fn plot_with(reveals: [Spot]) -> Plot {
  Plot { choices: graph_of(2, [(0, 1), (1, 1)]), body_sizes: [2, 2], reveals: copy reveals }
}

test "a fact that the line's own scene reveals is never missed, whatever the verdict says" {
  expect plot_with([spot(1, 0)]).routes([1, 2], spot(1, 1), :possible) == Routes {
    revealing: [
      Step { spot: spot(0, 0) },
      Step { spot: spot(0, 2) },
      Step { spot: spot(1, 0), reveals: true },
      Step { spot: spot(1, 1) },
    ],
  }
}

test "a line only learns its own fact by coming round again" {
  found = plot_with([spot(1, 1)]).routes([1, 1], spot(1, 1), :possible)
  expect found.missing.map(step => step.spot) == [spot(0, 0), spot(0, 2), spot(1, 1)]
  expect found.revealing.map(step => step.spot)
    == [spot(0, 0), spot(0, 2), spot(1, 1), spot(1, 2), spot(1, 1)]
}

test "parts that can't be a story's are refused" {
  for reveals in [[spot(1, 0), spot(0, 0)], [spot(0, 0), spot(0, 3)], [spot(0, 0), spot(2, 0)]] {
    expect plot_with(reveals).routes([1, 1], spot(1, 0), :possible) fails Damaged {}
  }

  expect plot_with([]).routes([1], spot(1, 0), :possible) fails Damaged {}
  expect plot_with([]).routes([1, 1], spot(1, 3), :possible) fails Damaged {}
  headless = Plot { ..plot_with([]), body_sizes: [0, 2] }
  expect headless.routes([1, 1], spot(1, 0), :possible) fails Damaged {}
}

// This runs out of time if each of the route's rows looks at all of its scene's choices.
test "a brief route through a scene with many reveals and many choices is quick" {
  count = 300_000
  plot = Plot {
    choices: graph_of(2, List.filled(count, (0, 1))),
    body_sizes: [u32(count), 1],
    reveals: List.filled_by(count, position => spot(0, position)),
  }

  route = plot.routes([1, 1], spot(1, 0), :certain).revealing
  expect plot.brief(route).map(step => step.spot) == plot.reveals + [spot(1, 0)]
}
