// Turns the dominator tree into the tree of *records* that an index stores.
//
// A passage with no changes shares its dominator's record, so a lookup only visits the dominators
// where something changed. Record 0 is the opening's, and is added to a state where nothing is
// known.
import ./flow { Flow }

pub data Records {
  of_place: List<Int>,  // the record of each place in the flow
  bases: List<Int>,     // the earlier record that each is added to, and 0 for record 0
  deltas: List<List<u8>>,
}

pub fn Records.of(flow: Flow, take deltas: List<List<u8>>) -> Records {
  var records = Records { of_place: [], bases: [], deltas: [] }
  for place, delta in take deltas {
    base = if place == 0 { 0 } else { records.of_place[flow.dominators[place]] }
    if place > 0 and delta.is_empty() {
      records.of_place.push(base)
    } else {
      records.of_place.push(records.bases.size)
      records.bases.push(base)
      records.deltas.push(delta)
    }
  }

  records
}
