// Which name each byte of one encoding has.

// The bytes from `start` up to, but not including, `end`. Any numbers are allowed here, so that a
// mistake in a layout is reported and doesn't stop the check.
pub data Field { name: Text, start: Int, end: Int }

pub type Layout {
  // As they were listed, or empty if the layout was bad.
  pub readonly fields: List<Field>,
  // The first field that's backward, outside the bytes or on a byte of an earlier one.
  pub readonly bad_field: Field?,
  // For each byte, where its field is in `fields`.
  owners: List<Size?>,
}

// Lays the fields over an encoding of this size.
pub fn Layout.new(take fields: List<Field>, size: Size) -> Layout {
  var owners = unowned(size)
  for at, field in fields {
    if not (0 <= field.start <= field.end <= size)
        or owners[field.start..field.end].any(owner => owner is not none) {
      return Layout { fields: [], bad_field: field, owners: unowned(size) }
    }

    for position in field.start..field.end { owners[position] = at }
  }

  Layout { fields, bad_field: none, owners }
}

fn unowned(size: Size) -> List<Size?> { List.filled(size, none) }

// Whether any byte has this name.
pub fn Layout.has_bytes_named(self, name: Str) -> Bool {
  @fields.any(field => field.name == name and field.start < field.end)
}

// Returns none if the byte is unnamed.
pub fn Layout.name_at(self, position: Size) -> Str? { @fields[try @owners[position]].name }
