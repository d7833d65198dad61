// What shows that one sample breaks one promise.

import ./promises { Fault }
import ./rules
import ./samples { Encoded }

pub data Evidence { fault: Fault, input: List<u8> }

// Whether the input is the one that the fault's trial describes.
pub spec fn Evidence.has_its_input<T: Owned>(
  self,
  sample: Encoded<T>,
  others: [Encoded<T>?],
) -> Bool {
  bytes = sample.bytes
  match rules.trial_in(@fault) {
    :intact => @input == bytes
    :cut(size) => size < bytes.size and @input == bytes[..size]
    :joined(at) => at < others.size and others[at] is some(next) and @input == bytes + next.bytes
    :damaged(position, damage) => position < bytes.size
      and sample.map.has_tried(damage)
      and @input == damage.altered(bytes, position)
    :stray_byte(byte) => @input == bytes + [byte]
    :damaged_and_followed(position, damage) => position < bytes.size
      and sample.map.has_tried(damage)
      and @input == damage.altered(bytes, position) + bytes
  }
}
