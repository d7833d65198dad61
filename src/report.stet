// The result of checking a format.

import ./byte_map { ByteMap }
import ./promises { Breach, Promise }

pub data Report<T> {
  // What was declared, without repeats.
  promises: List<Promise<T>>,
  // At most one for each promise and sample, in the order of the promises and then the samples.
  broken: List<Breach<T>>,
  // One for each sample, which is none if the encoder refused it.
  maps: List<ByteMap?>,
}

// A line for each promise, with the breaches under it. The maps are printed separately.
Report<T> is Shown {
  fn text(self) -> Text {
    var lines: List<Text> = ["checked {@maps.size.with_noun("sample", "samples")}"]
    for promise in @promises {
      breaches = @broken.filter(breach => is_same(breach.promise, promise))
      status = if @maps.is_empty() {
        "untried"
      } else if breaches.is_empty() {
        "kept"
      } else {
        "BROKEN"
      }

      lines.push("{status}: {promise}")
      for breach in breaches { lines.push("  {breach}") }
    }

    lines.join("\n")
  }
}

// An order whose stored arguments include a NaN isn't equal to itself, so `==` would find none of
// its breaches.
fn is_same<T>(a: Promise<T>, b: Promise<T>) -> Bool { a == b or (a != a and b != b) }
