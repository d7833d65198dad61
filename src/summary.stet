// The verdicts of all of a report's maps, added up by the names of their positions.

import unicode
import ./byte_map { ByteMap, Verdict }
import ./samples { Encoded }

pub data Counts { rejected: Int = 0, ignored: Int = 0, changed: Int = 0 }

// One line of the summary: how many bytes it's about, and the verdicts on them.
pub data Tally { bytes: Int = 0, in_place: Counts = Counts {}, other: Counts = Counts {} }

pub data Summary {
  // In the order that the good layouts first list the names.
  named: Map<Text, Tally>,
  // This is none if every byte has a name.
  unnamed: Tally?,
  // The positions of the samples whose layouts were bad, in order.
  bad_layouts: List<Size>,
}

pub fn summarize<T: Owned>(encoded: [Encoded<T>?]) -> Summary {
  var named = Map<Text, Tally>(), unnamed = Tally {}, bad_layouts = List<Size>()
  for index, entry in encoded {
    sample = entry else continue
    if sample.layout.bad_field is not none { bad_layouts.push(index) }

    // The lines are in the layout's order and not the bytes', and an empty field has one too.
    for field in sample.layout.fields {
      if not named.has(field.name) { named[field.name] = Tally {} }
    }

    for position in 0..sample.bytes.size {
      match sample.layout.name_at(position) {
        some(name) => named.get_or_insert(name, Tally {}).add_byte(sample.map, position)
        none => unnamed.add_byte(sample.map, position)
      }
    }
  }

  Summary { named, unnamed: if unnamed.bytes > 0 { unnamed } else { none }, bad_layouts }
}

fn Tally.add_byte(edit self, map: ByteMap, position: Size) {
  @bytes += 1
  for row in map.rows {
    edit counts = if row.damage.is_in_place() { @in_place } else { @other }
    counts.add(row.verdicts[position])
  }
}

fn Counts.add(edit self, verdict: Verdict) {
  match verdict {
    :rejected => @rejected += 1
    :ignored => @ignored += 1
    :changed => @changed += 1
  }
}

// A table with a line for each name, and under it any samples whose layouts were bad.
pub Summary is Shown {
  fn text(self) -> Text {
    var rows: List<List<Text>> = [
      ["", "", "in place", "", "", "other"],
      ["field", "bytes", "rejected", "ignored", "changed", "rejected", "ignored", "changed"],
    ]

    for name, tally in @named { rows.push(tally.cells(name)) }
    if @unnamed is some(tally) { rows.push(tally.cells("(unnamed)")) }

    grid =
      unicode.format_table(rows, [:left, :right, :right, :right, :right, :right, :right, :right])

    // The grid ends with a newline, which the report's and the maps' text don't.
    if @bad_layouts.is_empty() { return grid.trim_end() }
    "{grid}bad layout: {@bad_layouts.map(index => "sample {index}").join(", ")}"
  }
}

fn Tally.cells(self, label: Str) -> List<Text> {
  var cells: List<Text> = [label, "{@bytes}"]
  for counts in [@in_place, @other] {
    cells.extend(["{counts.rejected}", "{counts.ignored}", "{counts.changed}"])
  }

  cells
}
