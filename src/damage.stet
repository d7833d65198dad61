// The ways in which one position in an encoding is altered.

pub type Mask = u8 where it != 0

// Every kind alters any byte that it's applied to. That's why none sets a byte to a fixed value,
// which would be reported as ignored wherever the byte had that value already.
pub type Damage =
  // Flips the bits that are set in the mask.
  | flip(Mask)
  // These two wrap around.
  | increment
  | decrement
  | drop
  | repeat
  // Puts a byte in front of this one.
  | insert(u8)

Damage is Shown {
  fn text(self) -> Text {
    match self {
      :flip(mask) => "flip {mask.hex(2)}"
      :increment => "increment"
      :decrement => "decrement"
      :drop => "drop"
      :repeat => "repeat"
      :insert(extra) => "insert {extra.hex(2)}"
    }
  }
}

// Whether it keeps the message's size, and so leaves the later fields where they were.
pub fn Damage.is_in_place(self) -> Bool {
  match self {
    :flip(_) | :increment | :decrement => true
    :drop | :repeat | :insert(_) => false
  }
}

// What each kind of damage means.
pub spec fn Damage.altered(self, bytes: [u8], position: Int) -> [u8] {
  opaque

  if not (0 <= position < bytes.size) { return bytes }
  byte = bytes[position]
  middle: [u8] = match self {
    :flip(mask) => [byte ^ mask]
    :increment => [byte +% 1]
    :decrement => [byte -% 1]
    :drop => []
    :repeat => [byte, byte]
    :insert(extra) => [extra, byte]
  }

  bytes[..position] + middle + bytes[position + 1..]
}

// Returns a copy of the bytes with this damage at one position.
pub fn Damage.apply(self, bytes: [u8], position: Size) -> List<u8> {
  require position < bytes.size

  claim result == @altered(bytes, position)

  // Something always changes, and only at that position.
  spec after = bytes.size - position - 1

  claim result != bytes
  claim position + after <= result.size <= bytes.size + 1
  claim (result.size == bytes.size) == @is_in_place()
  claim result[..position] == bytes[..position]
  claim result[result.size - after..] == bytes[position + 1..]

  var damaged = copy bytes
  byte = bytes[position]
  match self {
    :flip(mask) => damaged[position] = byte ^ mask
    :increment => damaged[position] = byte +% 1
    :decrement => damaged[position] = byte -% 1
    :drop => _ = damaged.remove(position)
    :repeat => damaged.insert(position, byte)
    :insert(extra) => damaged.insert(position, extra)
  }

  damaged
}
