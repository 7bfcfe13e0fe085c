// The verdicts on all facts at one line, in two bits each, with four facts to a byte and the first
// in its lowest bits. 00 is impossible, 01 possible and 11 certain, so raising a verdict is an OR,
// and deltas can be added in any order.
must only panic explicitly

import ./verdicts { Run, Verdict, higher, rise_in_runs }

// A fact's verdict is in byte `fact / facts_per_byte`.
pub const facts_per_byte = 4

pub fn size_for(fact_count: Size) -> Size { fact_count.ceil_div(facts_per_byte) }

// `byte` is the one that has this fact.
pub fn verdict_in(byte: u8, fact: Size) -> Verdict {
  bits = byte >> shift_of(fact)
  if bits & 0b10 != 0 { :certain } else if bits & 0b01 != 0 { :possible } else { :impossible }
}

// What a snapshot says of a fact.
pub spec fn verdict_of(snapshot: [u8], fact: Int) -> Verdict {
  if not 0 <= fact < snapshot.size * facts_per_byte { return :impossible }
  verdict_in(snapshot[fact / facts_per_byte], fact % facts_per_byte)
}

pub fn add_delta(edit snapshot: [u8], runs: [Run]) {
  require every run in runs { run.end <= snapshot.size * facts_per_byte }
  claim every fact: Int {
    verdict_of(snapshot, fact) == higher(verdict_of(old snapshot, fact), rise_in_runs(runs, fact))
  }

  for done, run in runs {
    invariant every fact: Int {
      verdict_of(snapshot, fact)
        == higher(verdict_of(old snapshot, fact), rise_in_runs(runs[..done], fact))
    }

    spec before = snapshot
    for fact in run.start..run.end {
      invariant every other: Int {
        verdict_of(snapshot, other)
          == if run.start <= other < fact {
            higher(verdict_of(before, other), run.verdict())
          } else {
            verdict_of(before, other)
          }
      }

      edit byte = snapshot[fact / facts_per_byte]
      byte = raised(byte, fact, run.is_certain)
    }
  }
}

// Raises each verdict to the one in another snapshot.
pub fn add(edit snapshot: [u8], other: [u8]) {
  require other.size == snapshot.size
  claim every fact: Int {
    verdict_of(snapshot, fact) == higher(verdict_of(old snapshot, fact), verdict_of(other, fact))
  }

  for at in 0..snapshot.size { snapshot[at] |= other[at] }
}

pub fn unpack(snapshot: [u8], fact_count: Size) -> List<Verdict> {
  require fact_count <= snapshot.size * facts_per_byte
  claim result.size == fact_count
  claim every fact, verdict in result { verdict == verdict_of(snapshot, fact) }

  List.filled_by(fact_count, fact => verdict_in(snapshot[fact / facts_per_byte], fact))
}

fn raised(byte: u8, fact: Size, to_certain: Bool) -> u8 {
  // A fact only becomes certain if that's asked for, and its neighbors are left alone.
  claim verdict_in(result, fact)
    == if to_certain or verdict_in(byte, fact) is :certain { :certain } else { :possible }
  claim every other in 0..facts_per_byte {
    if other != fact % facts_per_byte { verdict_in(result, other) == verdict_in(byte, other) }
  }

  bits: u8 = if to_certain { 0b11 } else { 0b01 }
  byte | (bits << shift_of(fact))
}

fn shift_of(fact: Size) -> Int { 2 * (fact % facts_per_byte) }

test "the format, worked by hand" {
  var snapshot = List.filled(size_for(5), u8(0))
  add_delta(edit snapshot, [Run { start: 3, end: 5, is_certain: true }])
  add_delta(edit snapshot, [Run { start: 1, end: 4, is_certain: false }])
  expect snapshot == [0b11_01_01_00, 0b11]
  expect unpack(snapshot, 5) == [:impossible, :possible, :possible, :certain, :certain]
}
