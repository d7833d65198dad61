// The result of checking a format.

import ./byte_map { ByteMap }
import ./promises { Breach, Promise }

pub data Report<T> {
  // What was declared, without repeats.
  promises: List<Promise<T>>,
  // At most one for each promise and sample, in the order of the promises and then the samples.
  broken: List<Breach<T>>,
  // One for each sample, which is none if the encoder refused it.
  maps: List<ByteMap?>,
}
