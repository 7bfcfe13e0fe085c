// Turns the dominator tree into the tree of *records* that an index stores.
//
// A passage with no changes shares its dominator's record, so a lookup only visits the dominators
// where something changed. Record 0 is the opening's, and is added to a state where nothing is
// known. A few records also have a snapshot, at which a lookup can stop.
import ./flow { Flow }
import ../snapshot
import ../verdicts { read_delta }

pub data Records {
  of_place: List<Int>,  // the record of each place in the flow
  bases: List<Int>,     // the earlier record that each is added to, and 0 for record 0
  deltas: List<List<u8>>,
}

pub fn Records.of(flow: Flow, take deltas: List<List<u8>>) -> Records {
  var records = Records { of_place: [], bases: [], deltas: [] }
  for place, delta in take deltas {
    base = if place == 0 { 0 } else { records.of_place[flow.dominators[place]] }
    if place > 0 and delta.is_empty() {
      records.of_place.push(base)
    } else {
      records.of_place.push(records.bases.size)
      records.bases.push(base)
      records.deltas.push(delta)
    }
  }

  records
}

// Returns each record's snapshot, which is empty unless it's needed for no lookup to read more than
// `max_deltas` deltas.
pub fn Records.snapshots(self, fact_count: Size, max_deltas: Size) -> List<List<u8>> {
  var snapshots = List<List<u8>>()
  for record, is_chosen in choose_snapshots(@bases, max_deltas) {
    snapshots.push(if is_chosen { @replay(record, snapshots, fact_count) } else { [] })
  }

  snapshots
}

// Works from the leaves up, and chooses a record only when a chain below it would be too long. So
// there's at most one snapshot for every `max_deltas + 1` records. Choosing by depth would be
// simpler, but could give one to each of a hub's thousand choices.
fn choose_snapshots(bases: [Int], max_deltas: Size) -> List<Bool> {
  // The most deltas that a lookup has read by the time that it gets to each record.
  var deltas_read = List.filled(bases.size, 0)
  for record in reverse 1..bases.size {
    if deltas_read[record] < max_deltas {
      deltas_read[bases[record]] = max(deltas_read[bases[record]], deltas_read[record] + 1)
    }
  }

  deltas_read.map(count => count == max_deltas)
}

// Makes a record's snapshot, from its chain of deltas and the nearest of the earlier snapshots.
fn Records.replay(self, record: Int, earlier: [List<u8>], fact_count: Size) -> List<u8> {
  var chain: List<Int> = [record], top = record
  while top > 0 and earlier[@bases[top]].is_empty() {
    top = @bases[top]
    chain.push(top)
  }

  var verdicts = if top > 0 {
    copy earlier[@bases[top]]
  } else {
    List.filled(snapshot.size_for(fact_count), u8(0))
  }

  for link in chain {
    runs = read_delta(@deltas[link], fact_count) catch _ { panic("a new delta can be read") }
    snapshot.add_delta(edit verdicts, runs)
  }

  verdicts
}
