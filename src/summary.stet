// The verdicts of all of a report's maps, added up by the names of their positions.

import unicode
import ./byte_map { ByteMap }
import ./layout { Field, Layout }
import ./rules { Column, cell, line }
import ./samples { Encoded }

pub data Counts { rejected: Int = 0, ignored: Int = 0, changed: Int = 0 }

// One line of the summary: how many bytes it's about, and the verdicts on them.
pub data Tally {
  bytes: Int = 0,
  in_place: Counts = Counts {},
  other: Counts = Counts {},
  // The times that a byte was set to the value that it had, which is no damage of either sort.
  unaltered: Int = 0,
}

pub data Summary {
  // In the order that the good layouts first list the names.
  named: Map<Text, Tally>,
  // This is none if every byte has a name.
  unnamed: Tally?,
  // The positions of the samples whose layouts were bad, in order.
  bad_layouts: List<Size>,
}

pub fn summarize<T: Owned>(encoded: [Encoded<T>?]) -> Summary {
  claim every maps: List<ByteMap?>, layouts: List<List<Field>> {
    if are_laid_out(encoded, maps, layouts) {
      rules.is_true_summary(result, maps, layouts, encoded.size)
    }
  }

  var summary = Summary { named: Map(), unnamed: none, bad_layouts: [] }
  for index, entry in encoded {
    invariant every maps: List<ByteMap?>, layouts: List<List<Field>> {
      if are_laid_out(encoded, maps, layouts) {
        rules.is_true_summary(summary, maps, layouts, index)
      }
    }

    sample = entry else continue
    if sample.layout.bad_field is not none { summary.bad_layouts.push(index) }
    summary.add_map(sample.map, sample.layout)
  }

  summary
}

// Whether these are the records' maps, and the fields that their layouts were made from.
pub spec fn are_laid_out<T: Owned>(
  encoded: [Encoded<T>?],
  maps: [ByteMap?],
  layouts: [List<Field>],
) -> Bool {
  maps.size == encoded.size and layouts.size == encoded.size and every index, entry in encoded {
    match entry {
      some(sample) => maps[index] is some(map)
        and identical(map, sample.map)
        and sample.layout.is_of(layouts[index], map.bytes.size)
      none => maps[index] is none
    }
  }
}

fn Summary.add_map(edit self, map: ByteMap, layout: Layout) {
  claim every listed: List<Field> {
    if layout.is_of(listed, map.bytes.size) {
      has_added(self, old self, map, listed, map.bytes.size)
    }
  }

  claim has_lines_for(self, old self, layout.fields)

  // The lines are in the layout's order and not the bytes', and an empty field has one too.
  for at, field in layout.fields {
    invariant has_lines_for(self, old self, layout.fields[..at])
    invariant every name: Text?, column: Column {
      cell(line(self, name), column) == cell(line(old self, name), column)
    }

    if not @named.has(field.name) { @named[field.name] = Tally {} }
  }

  for position in 0..map.bytes.size {
    invariant has_lines_for(self, old self, layout.fields)
    invariant every listed: List<Field> {
      if layout.is_of(listed, map.bytes.size) { has_added(self, old self, map, listed, position) }
    }

    match layout.name_at(position) {
      some(name) => @named[name].add_byte(map, position)
      none => {
        var tally = @unnamed else Tally {}
        tally.add_byte(map, position)
        @unnamed = tally
      }
    }
  }
}

// Each line has gained the verdicts at its name's positions before `end`.
spec fn has_added(now: Summary, before: Summary, map: ByteMap, fields: [Field], end: Int) -> Bool {
  every name: Text?, column: Column {
    cell(line(now, name), column)
      == cell(line(before, name), column) + rules.count_in_map(map, fields, end, name, column)
  }
}

// The only new lines are for these fields, or for unnamed bytes that were found.
spec fn has_lines_for(now: Summary, before: Summary, fields: [Field]) -> Bool {
  now.bad_layouts == before.bad_layouts
    and (if rules.has_no_empty_unnamed(before) { rules.has_no_empty_unnamed(now) })
    and every name: Text {
      now.named.has(name) == (before.named.has(name) or any field in fields { field.name == name })
    }
}

fn Tally.add_byte(edit self, map: ByteMap, position: Size) {
  claim every column: Column {
    cell(self, column) == cell(old self, column) + rules.count_at(map.rows, position, column)
  }

  @bytes += 1
  for at, row in map.rows {
    invariant every column: Column {
      cell(self, column)
        == cell(old self, column) + rules.count_at(map.rows[..at], position, column)
    }

    edit counts = if row.damage.is_in_place() { @in_place } else { @other }
    match row.verdicts[position] {
      :rejected => counts.rejected += 1
      :ignored => counts.ignored += 1
      :changed => counts.changed += 1
      :unaltered => @unaltered += 1
    }
  }
}

// A table with a line for each name, and under it any samples whose layouts were bad.
pub Summary is Shown {
  fn text(self) -> Text {
    var rows: List<List<Text>> = [
      ["", "", "in place", "", "", "other"],
      ["field", "bytes", "rejected", "ignored", "changed", "rejected", "ignored", "changed"],
    ]

    has_unaltered = @named.any((_, tally) => tally.unaltered > 0)
      or (@unnamed is some(tally) and tally.unaltered > 0)
    if has_unaltered { rows[1].push("unaltered") }

    for name, tally in @named { rows.push(tally.cells(name, has_unaltered)) }
    if @unnamed is some(tally) { rows.push(tally.cells("(unnamed)", has_unaltered)) }

    var sides: List<unicode.Align> = [:left]
    sides.grow_to(rows[1].size, :right)
    grid = unicode.format_table(rows, sides)

    // The grid ends with a newline, which the report's and the maps' text don't.
    if @bad_layouts.is_empty() { return grid.trim_end() }
    "{grid}bad layout: {@bad_layouts.map(index => "sample {index}").join(", ")}"
  }
}

fn Tally.cells(self, label: Str, has_unaltered: Bool) -> List<Text> {
  var cells: List<Text> = [label, "{@bytes}"]
  for counts in [@in_place, @other] {
    cells.extend(["{counts.rejected}", "{counts.ignored}", "{counts.changed}"])
  }

  if has_unaltered { cells.push("{@unaltered}") }
  cells
}
