// What each kind of damage did at each position of one encoding.

import ./damage { Damage }

pub type Verdict =
  // The decoder refused the damaged bytes.
  | rejected
  // It returned the same value as for the intact bytes.
  | ignored
  // It returned another value, with no sign that anything was wrong.
  | changed

// One kind of damage, with a verdict for each position.
pub data Row { damage: Damage, verdicts: List<Verdict> }

pub type ByteMap { pub readonly bytes: List<u8>, pub readonly rows: List<Row> }

// Tries each kind of damage at each position, and asks `judge` about the bytes that result.
pub fn survey(bytes: [u8], kinds: [Damage], judge: fn([u8]) -> Verdict) -> ByteMap {
  var rows = List<Row>()
  for damage in kinds {
    if rows.any(row => row.damage == damage) { continue }

    var verdicts = List<Verdict>()
    for position in 0..bytes.size { verdicts.push(judge(damage.apply(bytes, position))) }
    rows.push(Row { damage, verdicts })
  }

  ByteMap { bytes, rows }
}

// Returns none if there's no such position, or if that damage wasn't tried.
pub fn ByteMap.verdict(self, position: Int, damage: Damage) -> Verdict? {
  row = try @rows.first_where(each_row => each_row.damage == damage)
  try row.verdicts.get(position)
}

// The positions where some kind of damage got this verdict, in order.
pub fn ByteMap.positions(self, verdict: Verdict) -> List<Int> {
  var found = List<Int>()
  for position in 0..@bytes.size {
    if @rows.any(row => row.verdicts[position] == verdict) { found.push(position) }
  }

  found
}

// How many alterations got this verdict.
pub fn ByteMap.count(self, verdict: Verdict) -> Int {
  @rows.sum(row => row.verdicts.count(given => given == verdict))
}
