// The result of checking a format.

import ./promises { Breach, Promise }

pub data Report<T> {
  // What was declared, without repeats.
  promises: List<Promise<T>>,
  // At most one for each promise and sample, in the order of the promises and then the samples.
  broken: List<Breach<T>>,
}
