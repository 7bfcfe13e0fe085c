fn write_delta(runs: [Run]) -> List<u8> {
  var writer = DeltaWriter.new()
  for run in runs { writer.add(run) }
  writer.finish()
}

test "the format, worked by hand" {
  runs = [
    Run { start: 1, end: 2, is_certain: true },
    Run { start: 2, end: 7, is_certain: false },
    Run { start: 39, end: 40, is_certain: false },
  ]

  expect write_delta(runs) == [0b1_10, 0b0_01, 3, 0x80, 1]
  expect read_delta(write_delta(runs), 40) == runs
  expect write_delta([]) == []
}

test "facts that are added one at a time read back as the fewest runs" (rises: List<Verdict>) {
  var singles = List<Run>()
  for fact, verdict in rises {
    if verdict is :impossible { continue }
    singles.push(Run { start: fact, end: fact + 1, is_certain: verdict is :certain })
  }

  runs = read_delta(write_delta(singles), rises.size)
  var verdicts = List.filled(rises.size, Verdict.impossible)
  for run in runs { verdicts[run.start..run.end].fill(run.verdict()) }
  expect verdicts == rises
  for i in 1..runs.size {
    expect runs[i - 1].end < runs[i].start or runs[i - 1].is_certain != runs[i].is_certain
  }
}

test "a delta that's cut short, or has too many facts, is refused" {
  expect read_delta([0x80], 40) fails Damaged {}
  expect read_delta([0b01], 40) fails Damaged {}
  expect read_delta([0b01, 39], 40) fails Damaged {}
  expect read_delta(concat([[0b01], [u8(0xff); 9], [1]]), 40) fails Damaged {}
}
