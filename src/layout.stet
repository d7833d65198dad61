// Which name each byte of one encoding has.

import ./rules

// The bytes from `start` up to, but not including, `end`. Any numbers are allowed here, so that a
// mistake in a layout is reported and doesn't stop the check.
pub data Field { name: Text, start: Int, end: Int }

pub type Layout {
  // As they were listed, or empty if the layout was bad.
  pub readonly fields: List<Field>,
  // The first field that's backward, outside the bytes or on a byte of an earlier one.
  pub readonly bad_field: Field?,
  // For each byte, where its field is in `fields`.
  owners: List<Size?>,
}
  // A byte has an owner exactly when it's in that field.
  claim every position, owner in @owners {
    if owner is some(at) {
      at < @fields.size and @fields[at].start <= position < @fields[at].end
    }
  }
  claim every at, field in @fields {
    0 <= field.start <= field.end <= @owners.size
      and every position in field.start..field.end { @owners[position] == at }
  }

// Whether this is what the listed fields make of an encoding of this size.
pub spec fn Layout.is_of(self, listed: [Field], size: Int) -> Bool {
  @owners.size == size and match @bad_field {
    some(field) => not rules.is_good_layout(listed, size)
      and rules.is_first_bad_field(field, listed, size)
      and @fields.size == 0
    none => rules.is_good_layout(listed, size) and @fields == listed
  }
}

// Lays the fields over an encoding of this size.
pub fn Layout.new(take fields: List<Field>, size: Size) -> Layout {
  claim result.is_of(old fields, size)

  var owners = unowned(size)
  for at, field in fields {
    invariant every position, owner in owners {
      if owner is some(done) {
        done < at and fields[done].start <= position < fields[done].end
      }
    }

    invariant every done in 0..at {
      every position in fields[done].start..fields[done].end { owners[position] == done }
    }

    if not (0 <= field.start <= field.end <= size)
        or owners[field.start..field.end].any(owner => owner is not none) {
      return Layout { fields: [], bad_field: field, owners: unowned(size) }
    }

    for position in field.start..field.end { owners[position] = at }
  }

  Layout { fields, bad_field: none, owners }
}

fn unowned(size: Size) -> List<Size?> { List.filled(size, none) }

// Whether `holds` is true of any byte with this name, among the bytes that this was laid over.
pub fn Layout.any_byte_named(self, name: Str, bytes: [u8], holds: fn(u8) -> Bool) -> Bool {
  claim every listed: List<Field> {
    if @is_of(listed, bytes.size) {
      result == any position, byte in bytes {
        rules.name_of(position, listed, bytes.size) == name and holds(byte)
      }
    }
  }

  for field in @fields {
    if field.name == name and bytes[field.start..field.end].any(holds) { return true }
  }

  false
}

// Returns none if the byte is unnamed.
pub fn Layout.name_at(self, position: Size) -> Str? {
  claim every listed: List<Field>, size: Size {
    if @is_of(listed, size) { result == rules.name_of(position, listed, size) }
  }

  @fields[try @owners[position]].name
}
