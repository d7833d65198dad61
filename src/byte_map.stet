// What each kind of damage did at each position of one encoding.

import ./damage { Damage }

const bytes_per_line = 16
const label_width = 12

pub type Verdict =
  // The decoder refused the damaged bytes.
  | rejected
  // It returned the same value as for the intact bytes.
  | ignored
  // It returned another value, lost its place in a stream or misread the next message, with no sign
  // that anything was wrong.
  | changed
  // The byte was set to the value that it had, so there was no damage to ask the decoder about.
  | unaltered

// One kind of damage, with a verdict for each position.
pub data Row { damage: Damage, verdicts: List<Verdict> }

pub type ByteMap { pub readonly bytes: List<u8>, pub readonly rows: List<Row> }
  // Each position has exactly one verdict for each kind of damage that was tried.
  claim every row in @rows { row.verdicts.size == @bytes.size }
  claim every i in 0..@rows.size {
    every j in 0..i { @rows[i].damage != @rows[j].damage }
  }

// Does each kind of damage at each position, and asks `judge` about the message that results. It's
// never asked about unaltered bytes.
pub fn survey(bytes: [u8], kinds: [Damage], judge: fn([u8]) -> Verdict) -> ByteMap {
  claim result.covers(bytes, kinds)
  claim every row in result.rows { is_judged(row.verdicts, bytes, row.damage, judge) }

  var rows = List<Row>()
  for damage in kinds {
    if rows.any(row => row.damage == damage) { continue }

    var verdicts = List<Verdict>()
    for position in 0..bytes.size {
      invariant verdicts.size == position and is_judged(verdicts, bytes, damage, judge)

      if not damage.alters(bytes[position]) {
        verdicts.push(:unaltered)
        continue
      }

      verdicts.push(verdict_from(damage.apply(bytes, position), judge))
    }

    rows.push(Row { damage, verdicts })
  }

  ByteMap { bytes, rows }
}

// A claim can say that a named function returns, and can't say that of a parameter.
fn verdict_from(damaged: [u8], judge: fn([u8]) -> Verdict) -> Verdict { judge(damaged) }

// Whether these are the judge's verdicts on this damage, from the first position on.
pub spec fn is_judged(
  verdicts: [Verdict],
  bytes: [u8],
  damage: Damage,
  judge: fn([u8]) -> Verdict,
) -> Bool {
  verdicts.size <= bytes.size and every position, verdict in verdicts {
    damaged = damage.altered(bytes, position)
    if damaged == bytes {
      verdict == :unaltered
    } else {
      damaged.size <= Size.max_items()
        and verdict_from(damaged, judge) returns _
        and verdict_from(damaged, judge) == verdict
    }
  }
}

pub spec fn ByteMap.has_tried(self, damage: Damage) -> Bool {
  any row in @rows { row.damage == damage }
}

pub spec fn ByteMap.covers(self, bytes: [u8], kinds: [Damage]) -> Bool {
  @bytes == bytes and every damage: Damage { @has_tried(damage) == kinds.has(damage) }
}

// Returns none if there's no such position, or if that damage wasn't tried.
pub fn ByteMap.verdict(self, position: Int, damage: Damage) -> Verdict? {
  claim (result is not none) == (0 <= position < @bytes.size and @has_tried(damage))
  claim every row in @rows {
    if row.damage == damage { result == row.verdicts.get(position) }
  }

  row = try @rows.first_where(each_row => each_row.damage == damage)
  try row.verdicts.get(position)
}

// The positions where some kind of damage got this verdict, in order.
pub fn ByteMap.positions(self, verdict: Verdict) -> List<Int> {
  claim every position: Int {
    result.has(position)
      == (0 <= position < @bytes.size and any row in @rows { row.verdicts[position] == verdict })
  }

  claim every at in 1..result.size { result[at - 1] < result[at] }

  var found = List<Int>()
  for position in 0..@bytes.size {
    if @rows.any(row => row.verdicts[position] == verdict) { found.push(position) }
  }

  found
}

// How many times the map has this verdict.
pub fn ByteMap.count(self, verdict: Verdict) -> Int {
  @rows.sum(row => row.verdicts.count(given => given == verdict))
}

// A hex dump, with a line of verdicts under it for each kind of damage.
pub ByteMap is Shown {
  fn text(self) -> Text {
    var lines = List<Text>()
    for start in 0..@bytes.size by bytes_per_line {
      end = min(start + bytes_per_line, @bytes.size)
      lines.push(line("at {start}", @bytes[start..end].map(byte => byte.hex(2))))
      for row in @rows {
        lines.push(line("  {row.damage}", row.verdicts[start..end].map(mark)))
      }
    }

    legend = Verdict.all.filter(verdict => verdict != :unaltered or @count(verdict) > 0)
    lines.push(
      legend.map(verdict => "{mark(verdict)} {@count(verdict)} {verdict.name}").join("   ")
    )

    lines.join("\n")
  }
}

fn line(label: Str, cells: [Text]) -> Text {
  label.pad_end(label_width) + cells.map(cell => cell.pad_start(3)).join("")
}

table mark(verdict: Verdict) -> Text {
  :rejected  => "."
  :ignored   => "o"
  :changed   => "X"
  :unaltered => "-"
}
