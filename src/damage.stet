// The ways in which one position in an encoding is altered.

pub type Mask = u8 where it != 0

// Every kind but `set` alters any byte that it's applied to.
pub type Damage =
  // Flips the bits that are set in the mask.
  | flip(Mask)
  // These two wrap around.
  | increment
  | decrement
  | drop
  | repeat
  // Puts a byte in front of this one.
  | insert(u8)
  // Writes a byte over this one.
  | set(u8)

Damage is Shown {
  fn text(self) -> Text {
    match self {
      :flip(mask) => "flip {mask.hex(2)}"
      :increment => "increment"
      :decrement => "decrement"
      :drop => "drop"
      :repeat => "repeat"
      :insert(extra) => "insert {extra.hex(2)}"
      :set(value) => "set {value.hex(2)}"
    }
  }
}

// Whether it keeps the message's size, and so leaves the later fields where they were.
pub fn Damage.is_in_place(self) -> Bool {
  match self {
    :flip(_) | :increment | :decrement | :set(_) => true
    :drop | :repeat | :insert(_) => false
  }
}

// Setting a byte to the value that it has does nothing, so it mustn't be judged as damage.
pub fn Damage.alters(self, byte: u8) -> Bool {
  claim every bytes: List<u8> {
    every position in 0..bytes.size {
      if bytes[position] == byte { result == (@altered(bytes, position) != bytes) }
    }
  }

  self != :set(byte)
}

// What each kind of damage means.
pub spec fn Damage.altered(self, bytes: [u8], position: Int) -> [u8] {
  opaque

  if not (0 <= position < bytes.size) { return bytes }
  byte = bytes[position]
  middle: [u8] = match self {
    :flip(mask) => [byte ^ mask]
    :increment => [byte +% 1]
    :decrement => [byte -% 1]
    :drop => []
    :repeat => [byte, byte]
    :insert(extra) => [extra, byte]
    :set(value) => [value]
  }

  bytes[..position] + middle + bytes[position + 1..]
}

// Returns a copy of the bytes with this damage at one position.
pub fn Damage.apply(self, bytes: [u8], position: Size) -> List<u8> {
  require position < bytes.size

  claim result == @altered(bytes, position)

  // Something changes unless the byte is set to its own value, and only at that position.
  spec after = bytes.size - position - 1

  claim (result != bytes) == @alters(bytes[position])
  claim position + after <= result.size <= bytes.size + 1
  claim (result.size == bytes.size) == @is_in_place()
  claim result[..position] == bytes[..position]
  claim result[result.size - after..] == bytes[position + 1..]

  var damaged = copy bytes
  byte = bytes[position]
  match self {
    :flip(mask) => damaged[position] = byte ^ mask
    :increment => damaged[position] = byte +% 1
    :decrement => damaged[position] = byte -% 1
    :drop => _ = damaged.remove(position)
    :repeat => damaged.insert(position, byte)
    :insert(extra) => damaged.insert(position, extra)
    :set(value) => damaged[position] = value
  }

  damaged
}
