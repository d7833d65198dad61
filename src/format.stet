// How the package sees the format that it's checking.
//
// What's data travels as a Setup. The caller's functions may be closures, which no record can hold,
// so a function here takes just the ones that it calls, last and in this order:
//   encode     returns a value's bytes, or none if it refuses the value
//   decode     returns the Message that some bytes hold, or none if it rejects them
//   same       says whether two values are the same
//   fields_of  lists the fields of a value's bytes

import ./damage { Damage }

// What to try the caller's functions on.
pub data Setup<T> { samples: [T], framing: Framing, kinds: [Damage] }

// Whether a decoder is given exactly one message, or reads one from the front of a stream.
pub type Framing = whole | stream

// A value that a decoder returned, and how many bytes it says that it took.
pub data Message<T> { value: T, size: Int }
