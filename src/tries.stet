// The tries that a damaged message is given, how each is judged, and which one earned its verdict.
// Every damaged message is tried alone. If its sample `is_delimited`, it has a second try too.

import ./byte_map { Verdict }
import ./damage { Damage }
import ./evidence { Evidence }
import ./format { Message }
import ./promises { Fault, Trial }
import ./rules
import ./samples { Encoded, meaning }

pub type Try =
  | alone
  // The second try, which has the intact bytes after the damaged message.
  | followed

// What came of one try in a stream.
type Outcome<T> =
  | rejected
  | ignored
  | wrong_value
  // The decoder took neither the damaged message nor the intact one. Its value may be wrong too.
  | lost_its_place(Message<T>)
  | next_misread

pub fn Try.is_made_for<T: Owned>(self, sample: Encoded<T>) -> Bool {
  self == :alone or sample.is_delimited
}

// What a breach calls this try.
pub fn Try.trial(self, position: Size, damage: Damage) -> Trial {
  match self {
    :alone => :damaged(position, damage)
    :followed => :damaged_and_followed(position, damage)
  }
}

// All that the decoder is given in this try of the `damaged` message, which was made from `bytes`.
pub fn Try.input(self, take damaged: List<u8>, bytes: [u8]) -> List<u8> {
  claim result == @input_for(old damaged, bytes)

  match self {
    :alone => damaged
    :followed => concat([damaged, bytes])
  }
}

pub spec fn Try.input_for(self, damaged: [u8], bytes: [u8]) -> [u8] {
  if self == :followed { damaged + bytes } else { damaged }
}

// A map's verdict on a damaged message that has just one try, which is judged by its value.
pub fn verdict_on_one<T: Owned>(
  damaged: [u8],
  intact: T,
  decode: fn([u8]) -> Message<T>?,
  same: fn(T, T) -> Bool,
) -> Verdict {
  message = decode(damaged) else return :rejected
  if same(message.value, intact) { :ignored } else { :changed }
}

// A map's verdict on a damaged message that has both tries.
pub fn verdict_on_both<T: Owned>(
  damaged: [u8],
  bytes: [u8],
  intact: T,
  decode: fn([u8]) -> Message<T>?,
  same: fn(T, T) -> Bool,
) -> Verdict {
  claim if bytes.size > 0 {
    result == rules.verdict_on_both_tries(damaged, bytes, intact, decode, same)
  }

  worse(
    Try.alone.outcome(damaged, bytes, intact, decode, same).verdict(),
    Try.followed.outcome(damaged, bytes, intact, decode, same).verdict(),
  )
}

// Makes this try in a stream. The `damaged` message was made from `bytes`, which stand for
// `intact`. Without `inline`, a stream of short messages takes a fifth longer to check.
inline fn Try.outcome<T: Owned>(
  self,
  damaged: [u8],
  bytes: [u8],
  intact: T,
  decode: fn([u8]) -> Message<T>?,
  same: fn(T, T) -> Bool,
) -> Outcome<T> {
  claim if bytes.size > 0 {
    result.verdict()
      == rules.verdict_on_try(@input_for(damaged, bytes), damaged, bytes, intact, decode, same)
  }

  // Borrowing the first try's input saves copying it.
  input: [u8] = if self == :alone { damaged } else { concat([damaged, bytes]) }
  message = decode(input) else return :rejected
  taken = input.slice(0, message.size) else return :lost_its_place(message)
  if not same(message.value, intact) { return :wrong_value }
  if taken == damaged { return :ignored }
  if taken != bytes { return :lost_its_place(message) }

  // No decoder could object to the intact message, as when its last byte is repeated. But any
  // message after it now has a byte too many or too few in front, so that one is read too.
  if self == :alone { return :ignored }
  left = input[taken.size..]
  next = decode(left) else return :ignored
  if next.size == left.size and same(next.value, intact) { :ignored } else { :next_misread }
}

fn Outcome.verdict(self) -> Verdict {
  match self {
    :rejected => :rejected
    :ignored => :ignored
    :wrong_value | :lost_its_place(_) | :next_misread => :changed
  }
}

table worse(one: Verdict, other: Verdict) -> Verdict {
  :changed  | _         => :changed
  _         | :changed  => :changed
  :rejected | :rejected => :rejected
  _         | _         => :ignored
}

// The evidence for a rejected verdict. Every try earned that, so this gives the first.
pub fn rejection<T: Owned>(sample: Encoded<T>, position: Size, damage: Damage) -> Evidence {
  Evidence {
    fault: :rejected(Try.alone.trial(position, damage)),
    input: damage.apply(sample.bytes, position),
  }
}

// The evidence for an ignored verdict, from the first try that wasn't rejected.
pub fn acceptance<T: Owned>(
  sample: Encoded<T>,
  position: Size,
  damage: Damage,
  decode: fn([u8]) -> Message<T>?,
) -> Evidence {
  damaged = damage.apply(sample.bytes, position)
  earner: Try = if sample.is_delimited and decode(damaged) is none { :followed } else { :alone }
  Evidence {
    fault: :accepted(earner.trial(position, damage)),
    input: earner.input(damaged, sample.bytes),
  }
}

// The evidence for a changed verdict, from the first try that earned it. A map keeps no outcomes,
// so a stream's tries are made again.
pub fn silent_change<T: Owned>(
  sample: Encoded<T>,
  position: Size,
  damage: Damage,
  decode: fn([u8]) -> Message<T>?,
  same: fn(T, T) -> Bool,
) -> Evidence {
  damaged = damage.apply(sample.bytes, position)
  if not sample.is_delimited {
    return Evidence { fault: :wrong_value(Try.alone.trial(position, damage)), input: damaged }
  }

  intact = meaning(sample.value, sample.decoded)
  var earner = Try.alone
  var outcome = earner.outcome(damaged, sample.bytes, intact, decode, same)
  if outcome.verdict() != :changed {
    earner = :followed
    outcome = earner.outcome(damaged, sample.bytes, intact, decode, same)
  }

  trial = earner.trial(position, damage)
  fault: Fault = match outcome {
    :lost_its_place(message) if same(message.value, intact) => :wrong_size(trial, message.size)
    :next_misread => :next_misread(trial)
    else => :wrong_value(trial)
  }

  Evidence { fault, input: earner.input(damaged, sample.bytes) }
}
