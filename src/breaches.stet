// One sample's breach of one promise, and which of its bytes its text shows.

import codec
import ./promises { Fault, Promise }

// A breach's text shows at most this much of its input.
const max_bytes_shown = 32

// If that wouldn't reach the damage, it starts this far before it.
const bytes_before_damage = 16

// The first evidence that was found of one sample breaking one promise.
pub data Breach<T> {
  promise: Promise<T>,
  // Which of the report's `:sorts_by` promises this is, or 0 for any other promise. `==` can't
  // always say, since an order whose stored arguments include a NaN isn't equal to itself.
  order: Size = 0,
  // The sample's position in the list that was checked.
  sample: Size,
  fault: Fault,
  // The bytes that show the fault, to give to the decoder again.
  input: List<u8>,
}

// The `order` of the breaches of the promise at this position.
pub fn order_at<T>(promises: [Promise<T>], at: Size) -> Size {
  require at < promises.size

  if promises[at] is not :sorts_by(_) { return 0 }
  promises[..at].count(earlier => earlier is :sorts_by(_))
}

Breach<T> is Shown {
  fn text(self) -> Text {
    sentence = "sample {@sample} {@fault}"
    if @input.is_empty() { return sentence }

    if @input.size <= max_bytes_shown { return "{sentence}: {codec.hex(@input)}" }

    start = first_byte_shown(@fault, @input.size)
    shown = codec.hex(@input[start..].first_items(max_bytes_shown))
    if start == 0 { return "{sentence}: {shown}... ({@input.size} bytes)" }

    more = if start + max_bytes_shown < @input.size { "..." } else { "" }
    "{sentence}: ...{shown}{more} ({@input.size} bytes, shown from byte {start})"
  }
}

// Where the text starts in an input of this size, which is too long to show in full.
fn first_byte_shown(fault: Fault, size: Size) -> Size {
  position = damaged_position(fault) else return 0
  if position < max_bytes_shown { return 0 }

  // A caller can build a breach whose input ends long before its damage.
  start = position - bytes_before_damage
  if start < size { start } else { 0 }
}

fn damaged_position(fault: Fault) -> Size? {
  trial = match fault {
    :rejected(made) | :accepted(made) | :wrong_value(made) | :not_canonical(made) => made
    :wrong_size(made, _) | :next_misread(made) => made
    :not_encoded | :encoded_differently(_) | :out_of_order(_) | :bad_layout(_) => return none
  }

  match trial {
    :damaged(position, _) | :damaged_and_followed(position, _) => position
    :intact | :cut(_) | :joined(_) | :stray_byte(_) => none
  }
}
