// How one problem is judged.

import ./any_order
import ./document { Document }
import ./judge { Difference }
import ./tolerance { Tolerance }

pub data Rules { tolerance: Tolerance = Tolerance {}, allows_any_order: Bool = false }

// The exact verdict, which is none if the output is accepted.
pub fn Rules.new_verdict(self, answer: Document, output: Document) -> Difference? {
  if @allows_any_order { return any_order.compare(answer, output, @tolerance) }
  judge.in_order(answer, output, @tolerance)
}
