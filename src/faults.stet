// Looks for evidence that one sample breaks one promise.

import ./byte_map { ByteMap }
import ./promises { Fault, Trial }
import ./samples { Encoded, Framing, Message }

pub data Evidence { fault: Fault, input: List<u8> }

pub fn against_round_trip<T: Owned>(sample: Encoded<T>, same: fn(T, T) -> Bool) -> Evidence? {
  if sample.decoded is some(message) and not same(message.value, sample.value) {
    return Evidence { fault: :wrong_value(:intact), input: sample.bytes }
  }

  against_reading_in_full(sample)
}

fn against_reading_in_full<T: Owned>(sample: Encoded<T>) -> Evidence? {
  message = sample.decoded else return Evidence { fault: :rejected(:intact), input: sample.bytes }
  if message.size == sample.bytes.size { return none }
  Evidence { fault: :wrong_size(:intact, message.size), input: sample.bytes }
}

pub fn against_marked_end<T: Owned>(
  sample: Encoded<T>,
  others: [Encoded<T>?],
  framing: Framing,
  decode: fn([u8]) -> Message<T>?,
  same: fn(T, T) -> Bool,
) -> Evidence? {
  for size in 0..sample.bytes.size {
    prefix = sample.bytes[..size]
    if decode(prefix) is not none {
      return Evidence { fault: :accepted(:cut(size)), input: prefix }
    }
  }

  // A decoder that never finds the end mustn't pass for having rejected every prefix.
  if against_reading_in_full(sample) is some(evidence) { return evidence }

  for index in 0..others.size {
    next = others[index] else continue
    input = sample.bytes + next.bytes
    if fault_in_join(sample, :joined(index), decode(input), framing, same) is some(fault) {
      return Evidence { fault, input }
    }
  }

  none
}

// A stream's decoder has to stop where the first message ends. One that expects a single message
// may refuse the extra bytes or leave them. Neither may let them get into the value.
fn fault_in_join<T: Owned>(
  first: Encoded<T>,
  trial: Trial,
  decoded: Message<T>?,
  framing: Framing,
  same: fn(T, T) -> Bool,
) -> Fault? {
  message = decoded else return if framing == :stream { :rejected(trial) } else { none }
  if not first.means(message.value, same) { return :wrong_value(trial) }
  if framing == :stream and message.size != first.bytes.size {
    return :wrong_size(trial, message.size)
  }

  none
}

pub fn against_detecting_damage(map: ByteMap) -> Evidence? {
  for position in 0..map.bytes.size {
    row = map.rows.first_where(each_row => each_row.verdicts[position] == :changed) else continue
    input = row.damage.apply(map.bytes, position)
    return Evidence { fault: :wrong_value(:damaged(position, row.damage)), input }
  }

  none
}
