// What a format can promise, and the ways in which it can break a promise.

import ./damage { Damage }
import ./layout { Field }

// T is the type of the values that the format encodes.
pub type Promise<T> =
  // Decoding a sample's bytes gives the sample back.
  | round_trips
  // No proper prefix of a message is a message, and what follows one doesn't change it.
  | marks_its_end
  // A value has one encoding: the encoder writes no other, and the decoder accepts no other.
  | canonical
  // One value's bytes sort before another's exactly when this says that the value comes first.
  | sorts_by(fn(T, T) -> Bool)
  // Damage never silently changes the value, loses a stream's place or has the next message
  // misread. It's rejected or ignored.
  | detects_damage
  // The rest are about the bytes that a layout gives this name, and only about damage in place.
  // Each verdict there is rejected.
  | rejects_damage_to(Text)
  // None is changed.
  | detects_damage_to(Text)
  // Each is ignored.
  | ignores_damage_to(Text)

// What was done to a sample's bytes before the decoder got them.
pub type Trial =
  | intact
  // Only this many bytes were kept.
  | cut(Size)
  // The bytes of the sample at this position were added after them.
  | joined(Size)
  // The byte at this position was altered.
  | damaged(Size, Damage)
  // This one byte was added after them.
  | stray_byte(u8)
  // The byte at this position was altered, and the sample's intact bytes were added after them.
  | damaged_and_followed(Size, Damage)

pub type Fault =
  // The encoder refused the sample, so no promise could be checked for it.
  | not_encoded
  | rejected(Trial)
  // The decoder should have rejected the bytes.
  | accepted(Trial)
  | wrong_value(Trial)
  // A stream's decoder said that the message took this many bytes.
  | wrong_size(Trial, Int)
  // A stream's decoder took the intact message in place of the damaged one. It then accepted what
  // it had left, and either didn't take all of that or returned another value.
  | next_misread(Trial)
  // The decoder accepted bytes that aren't the one encoding of the value that it returned.
  | not_canonical(Trial)
  // The sample at this position is the same value, and has other bytes.
  | encoded_differently(Size)
  // The values and the bytes disagree on whether this sample is before the one at this position.
  | out_of_order(Size)
  // This is the first field in the sample's layout that's backward, outside the bytes or on a byte
  // of an earlier one.
  | bad_layout(Field)

Promise<T> is Shown {
  fn text(self) -> Text {
    match self {
      :round_trips => "round trips"
      :marks_its_end => "marks its end"
      :canonical => "is canonical"
      :sorts_by(_) => "sorts like its values"
      :detects_damage => "detects damage"
      :rejects_damage_to(name) => "rejects damage to {name}"
      :detects_damage_to(name) => "detects damage to {name}"
      :ignores_damage_to(name) => "ignores damage to {name}"
    }
  }
}

Trial is Shown {
  fn text(self) -> Text {
    match self {
      :intact => "left intact"
      :cut(size) => "cut to {size.with_noun("byte", "bytes")}"
      :joined(next) => "followed by sample {next}"
      :damaged(position, damage) => "with {damage} at byte {position}"
      :stray_byte(byte) => "followed by the byte {byte.hex(2)}"
      :damaged_and_followed(position, damage) =>
        "with {damage} at byte {position} and a message after it"
    }
  }
}

// Each of these follows the words "sample 3".
Fault is Shown {
  fn text(self) -> Text {
    match self {
      :not_encoded => "was refused by the encoder"
      :rejected(trial) => "{trial} was rejected"
      :accepted(trial) => "{trial} was accepted"
      :wrong_value(trial) => "{trial} decoded to another value"
      :wrong_size(trial, size) =>
        "{trial} was wrongly read as {size.with_noun("byte", "bytes")} long"
      :next_misread(trial) => "{trial} caused the next message to be misread"
      :not_canonical(trial) => "{trial} was accepted, but isn't its value's one encoding"
      :encoded_differently(other) => "is the same value as sample {other}, but has other bytes"
      :out_of_order(other) => "and sample {other} don't sort as their bytes do"
      :bad_layout(field) =>
        "has a bad layout at the field {field.name}, from {field.start} to {field.end}"
    }
  }
}
