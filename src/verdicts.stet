// What the player knows of a fact at a line, and the bytes that say how it differs between a line
// and its dominator.
//
// Every route to a line passes its dominator, and nothing is forgotten, so from the dominator to
// the line a verdict can only rise. A *delta* lists the facts that rose, as runs of consecutive
// facts with the same new verdict. Each run is one or two LEB128 numbers:
//
//     gap << 2 | is_certain << 1 | is_long     gap counts the facts since the end of the last run
//     the number of facts, less 2              only if is_long

// Deltas are read from a file, so no bytes may crash the decoder.
must only panic explicitly

import leb128
import ./damage { Damaged }

pub type Verdict = impossible | possible | certain

// The facts from `start` up to `end` rise to certain, or else to possible.
pub data Run { start: Size, end: Size, is_certain: Bool } where start < end

pub fn Run.verdict(self) -> Verdict {
  if @is_certain { :certain } else { :possible }
}

pub type DeltaWriter {
  bytes: List<u8> = [],
  written_to: Size = 0,  // where the last run in `bytes` ends
  pending: Run? = none,  // held back, in case the next run continues it
} where pending is none or (pending is some(run) and written_to <= run.start)

pub fn DeltaWriter.new() -> DeltaWriter { DeltaWriter {} }

// Runs have to come in order, and can't overlap.
pub fn DeltaWriter.add(edit self, run: Run) {
  if @pending is some(last) and last.end == run.start and last.is_certain == run.is_certain {
    @pending = Run { ..last, end: run.end }
    return
  }

  @flush()
  if run.start < @written_to { panic("a delta's runs are added in order") }
  @pending = run
}

pub fn DeltaWriter.finish(take self) -> List<u8> {
  @flush()
  @bytes
}

// Adds the delta to the end of `out`, and starts a new one.
pub fn DeltaWriter.move_to(edit self, edit out: List<u8>) {
  @flush()
  out.extend(@bytes)
  @bytes.clear()
  @written_to = 0
}

fn DeltaWriter.flush(edit self) {
  claim @pending is none

  run = @pending else return
  is_long = run.end - run.start > 1
  leb128.put(
    edit @bytes,
    u64((run.start - @written_to) * 4 + Int(run.is_certain) * 2 + Int(is_long)),
  )
  if is_long { leb128.put(edit @bytes, u64(run.end - run.start - 2)) }
  @pending = none
  @written_to = run.end
}

// Fails with `Damaged` unless the bytes are a delta, all of whose facts are below `fact_count`.
pub fn read_delta(delta: [u8], fact_count: Size) -> List<Run> {
  claim if succeeds {
    every run in result { run.end <= fact_count }
  }

  var runs = List<Run>(), at = 0
  var end: Size = 0
  while at < delta.size {
    head = leb128.read(delta, edit at) else fail Damaged {}
    start = end + Int(head >> 2)
    var size = 1
    if head & 1 == 1 {
      extra = leb128.read(delta, edit at) else fail Damaged {}
      size = 2 + (Size.of(extra) else fail Damaged {})
    }

    if start + size > fact_count { fail Damaged {} }
    end = start + size
    runs.push(Run { start, end, is_certain: head & 2 == 2 })
  }

  runs
}
