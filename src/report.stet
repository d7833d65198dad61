// The result of checking a format.

import ./breaches { Breach, order_at }
import ./byte_map { ByteMap }
import ./promises { Promise }
import ./summary { Summary }

pub data Report<T> {
  // What was declared, without repeats.
  promises: List<Promise<T>>,
  // At most one for each promise and sample, in the order of the promises and then the samples.
  broken: List<Breach<T>>,
  // The promises that have no breach, but that nothing put to the test, in the same order.
  untried: List<Promise<T>>,
  // One for each sample, which is none if the encoder refused it.
  maps: List<ByteMap?>,
  // All of those maps together, by field.
  summary: Summary,
}

// A line for each promise, with the breaches under it. The maps and the summary are printed
// separately.
Report<T> is Shown {
  fn text(self) -> Text {
    var lines: List<Text> = ["checked {@maps.size.with_noun("sample", "samples")}"]
    has_several_orders = @promises.count(promise => promise is :sorts_by(_)) > 1
    for at, promise in @promises {
      order = order_at(@promises, at)
      found = @broken.filter(breach => is_breach_of(breach, promise, order))
      status = if not found.is_empty() {
        "BROKEN"
      } else if is_among_untried(promise, @untried) {
        "untried"
      } else {
        "kept"
      }

      number = if has_several_orders and promise is :sorts_by(_) { " (order {order})" } else { "" }
      lines.push("{status}: {promise}{number}")
      for breach in found { lines.push("  {breach}") }
    }

    lines.join("\n")
  }
}

// For a promise that has no breach. `==` can't always tell which order is which, but if one order
// is untried, so is every other that has no breach.
fn is_among_untried<T>(promise: Promise<T>, untried: [Promise<T>]) -> Bool {
  if promise is :sorts_by(_) { return untried.any(listed => listed is :sorts_by(_)) }
  untried.any(listed => listed == promise)
}

fn is_breach_of<T>(breach: Breach<T>, promise: Promise<T>, order: Size) -> Bool {
  if promise is not :sorts_by(_) { return breach.promise == promise }
  breach.promise is :sorts_by(_) and breach.order == order
}
