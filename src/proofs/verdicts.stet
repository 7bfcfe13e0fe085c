part of verdicts

// Why a run that's added to a delta reads back, and leaves the earlier ones alone.

// The bytes that `flush` writes.
spec fn run_bytes(run: Run, after: Int) -> [u8] {
  require after <= run.start

  head = (run.start - after) * 4 + Int(run.is_certain) * 2
  if run.end - run.start == 1 { return leb128.encoding(head) }
  leb128.encoding(head + 1) + leb128.encoding(run.end - run.start - 2)
}

proof fn adding_a_run(delta: [u8], run: Run, after: Int) {
  require 0 <= after <= end_after(delta, after) <= run.start
  claim end_after(delta + run_bytes(run, end_after(delta, after)), after) == run.end
  claim every fact: Int {
    rise_after(delta + run_bytes(run, end_after(delta, after)), fact, after)
      == if run.start <= fact < run.end { run.verdict() } else { rise_after(delta, fact, after) }
  }

  decreases delta.size

  added = run_bytes(run, end_after(delta, after))
  if delta.size == 0 {} else {
    first = first_run(delta, after)
    first_run_ignores(delta, added, after)
    adding_a_run(delta[first.size..], run, first.end)
  }
}

proof fn first_run_ignores(delta: [u8], more: [u8], after: Int) {
  require first_run(delta, after).size > 0
  claim first_run(delta + more, after) == first_run(delta, after)

  size = leb128.end(delta, 0)
  end_ignores(delta[size..], more, 0)
  value_ignores(delta[size..], more, leb128.end(delta[size..], 0))
}

proof fn end_ignores(bytes: [u8], more: [u8], at: Int) {
  claim if leb128.end(bytes, at) > 0 { leb128.end(bytes + more, at) == leb128.end(bytes, at) }
  decreases 10 - at

  if 0 <= at < 10 { end_ignores(bytes, more, at + 1) }
}

proof fn value_ignores(bytes: [u8], more: [u8], size: Int) {
  require size <= bytes.size
  claim leb128.value(bytes + more, size) == leb128.value(bytes, size)

  if size > 0 { value_ignores(bytes, more, size - 1) }
}
