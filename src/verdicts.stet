// What the player knows of a fact at a line, and the bytes that say how it differs between a line
// and its dominator.
//
// Every route to a line passes its dominator, and nothing is forgotten, so from the dominator to
// the line a verdict can only rise. A *delta* lists the facts that rose, as runs of consecutive
// facts with the same new verdict. Each run is one or two LEB128 numbers:
//
//     gap << 2 | is_certain << 1 | is_long     gap counts the facts since the end of the last run
//     the number of facts, less 2              only if is_long

// Deltas are read from a file, so no bytes may crash the decoder.
must only panic explicitly

part proofs/verdicts

import leb128
import ./damage { Damaged }

pub type Verdict = impossible | possible | certain

// The facts from `start` up to `end` rise to certain, or else to possible.
pub data Run { start: Size, end: Size, is_certain: Bool } where start < end

pub fn Run.verdict(self) -> Verdict {
  if @is_certain { :certain } else { :possible }
}

pub spec fn higher(a: Verdict, b: Verdict) -> Verdict {
  if a is :certain or b is :impossible { a } else { b }
}

// The highest verdict that any run gives a fact. For a fact that they leave alone, it's impossible.
pub spec fn rise_in_runs(runs: [Run], fact: Int) -> Verdict {
  if any run in runs { run.start <= fact < run.end and run.is_certain } { return :certain }
  if any run in runs { run.start <= fact < run.end } { :possible } else { :impossible }
}

pub spec fn are_apart(runs: [Run]) -> Bool {
  every later in 0..runs.size {
    every earlier in 0..later { runs[earlier].end <= runs[later].start }
  }
}

// The same for a delta's bytes.
pub spec fn rise_in(delta: [u8], fact: Int) -> Verdict { rise_after(delta, fact, 0) }

// Where a delta's last run ends, or -1 if the bytes aren't a delta.
pub spec fn end_of(delta: [u8]) -> Int { end_after(delta, 0) }

// This and the next are for bytes that carry on from a run that ended at `after`.
spec fn rise_after(delta: [u8], fact: Int, after: Int) -> Verdict {
  claim result is :impossible or after <= fact
  decreases delta.size

  run = first_run(delta, after)
  if run.size == 0 { return :impossible }
  if not run.start <= fact < run.end { return rise_after(delta[run.size..], fact, run.end) }
  if run.is_certain { :certain } else { :possible }
}

spec fn end_after(delta: [u8], after: Int) -> Int {
  claim result == -1 or after <= result
  decreases delta.size

  if delta.size == 0 { return after }
  run = first_run(delta, after)
  if run.size == 0 { -1 } else { end_after(delta[run.size..], run.end) }
}

// `size` counts its bytes, and is 0 if the delta doesn't begin with a whole run.
spec data CodedRun { start: Int, end: Int, is_certain: Bool, size: Int }

spec fn first_run(delta: [u8], after: Int) -> CodedRun {
  claim 0 <= result.size <= delta.size and after <= result.start < result.end

  (head, head_size) = (leb128.first(delta), leb128.end(delta, 0))
  (start, is_certain) = (after + Int(head >> 2), head & 2 == 2)
  if head_size == 0 or head & 1 == 0 {
    return CodedRun { start, end: start + 1, is_certain, size: head_size }
  }

  rest = delta[head_size..]
  size = if leb128.end(rest, 0) == 0 { 0 } else { head_size + leb128.end(rest, 0) }
  CodedRun { start, end: start + 2 + Int(leb128.first(rest)), is_certain, size }
}

pub type DeltaWriter {
  bytes: List<u8> = [],
  written_to: Size = 0,  // where the last run in `bytes` ends
  pending: Run? = none,  // held back, in case the next run continues it
} where pending is none or (pending is some(run) and written_to <= run.start)
  claim end_of(@bytes) == @written_to

// What the runs that have been added say of a fact.
pub spec fn DeltaWriter.rise(self, fact: Int) -> Verdict {
  if @pending is some(run) and run.start <= fact < run.end {
    run.verdict()
  } else {
    rise_in(@bytes, fact)
  }
}

pub fn DeltaWriter.new() -> DeltaWriter {
  claim every fact: Int { result.rise(fact) is :impossible }

  DeltaWriter {}
}

// Runs have to come in order, and can't overlap.
pub fn DeltaWriter.add(edit self, run: Run) {
  claim every fact: Int {
    @rise(fact) == if run.start <= fact < run.end { run.verdict() } else { (old self).rise(fact) }
  }

  if @pending is some(last) and last.end == run.start and last.is_certain == run.is_certain {
    @pending = Run { ..last, end: run.end }
    return
  }

  @flush()
  if run.start < @written_to { panic("a delta's runs are added in order") }
  @pending = run
}

pub fn DeltaWriter.finish(take self) -> List<u8> {
  claim end_of(result) >= 0
  claim every fact: Int { rise_in(result, fact) == (old self).rise(fact) }

  @flush()
  @bytes
}

// Adds the delta to the end of `out`, and starts a new one.
pub fn DeltaWriter.move_to(edit self, edit out: List<u8>) {
  claim (old out).is_prefix_of(out) and end_of(out[old out.size..]) >= 0
  claim every fact: Int { rise_in(out[old out.size..], fact) == (old self).rise(fact) }
  claim every fact: Int { @rise(fact) is :impossible }

  @flush()
  out.extend(@bytes)
  @bytes.clear()
  @written_to = 0
}

fn DeltaWriter.flush(edit self) {
  claim @pending is none
  claim every fact: Int { @rise(fact) == (old self).rise(fact) }

  run = @pending else return
  proof adding_a_run(@bytes, run, 0)
  is_long = run.end - run.start > 1
  leb128.put(
    edit @bytes,
    u64((run.start - @written_to) * 4 + Int(run.is_certain) * 2 + Int(is_long)),
  )
  if is_long { leb128.put(edit @bytes, u64(run.end - run.start - 2)) }
  @pending = none
  @written_to = run.end
}

// Fails with `Damaged` unless the bytes are a delta, all of whose facts are below `fact_count`.
pub fn read_delta(delta: [u8], fact_count: Size) -> List<Run> {
  claim if succeeds {
    every run in result { run.end <= fact_count }
  }

  // With the writer's claims, these say that a delta reads back as it was written.
  claim if succeeds { are_apart(result) }
  claim succeeds == (0 <= end_of(delta) <= fact_count)
  claim if succeeds {
    every fact: Int { rise_in_runs(result, fact) == rise_in(delta, fact) }
  }

  var runs = List<Run>(), at = 0
  var end: Size = 0
  while at < delta.size {
    invariant 0 <= at <= delta.size and end <= fact_count
    invariant are_apart(runs) and every run in runs { run.end <= end }
    invariant end_after(delta[at..], end) == end_of(delta)
    invariant every fact: Int {
      rise_in(delta, fact)
        == if fact < end { rise_in_runs(runs, fact) } else { rise_after(delta[at..], fact, end) }
    }

    head = leb128.read(delta, edit at) else fail Damaged {}
    start = end + Int(head >> 2)
    var size = 1
    if head & 1 == 1 {
      extra = leb128.read(delta, edit at) else fail Damaged {}
      size = 2 + (Size.of(extra) else fail Damaged {})
    }

    if start + size > fact_count { fail Damaged {} }
    end = start + size
    runs.push(Run { start, end, is_certain: head & 2 == 2 })
  }

  runs
}
