// Points to the token behind a verdict, in words.

import ./answer { Answer }
import ./document { Document }
import ./judge { Difference }
import ./quoting { quoted }
import ./token { Criteria }
import ./word

pub fn difference(answer: Answer, output: Document, cause: Difference) -> Text {
  match cause {
    :wrong(expected, got, reason) => "{pair(answer, expected, output, got)}: {reason.message}"
    :missing(at) =>
      "missing {quoted(answer.token(at))}, from the answer's {answer.document.place(at)}"
    :extra(at) => "{output.place(at)}: got {quoted(output.token(at))}, expected nothing more"
  }
}

// Explains why the old module rejected the token at `at`, in an output that's now accepted. Such an
// output has as many tokens as the answer, so both have that one.
pub fn old_rejection(answer: Answer, output: Document, at: Size) -> Text {
  reason = if answer.mismatch(at, output.token(at)) is not none {
    "the lines are in another order"
  } else if word.is_caseless(answer.token(at), answer.criteria(at)) {
    "the same word in another case"
  } else {
    "within the tolerance, but not as floats"
  }

  "{pair(answer, at, output, at)}: {reason}"
}

// Where two tokens first differ. Case that's ignored is passed over, unless nothing else differs,
// since then it's what stopped the old module.
fn first_difference(want: [u8], have: [u8], criteria: Criteria) -> Size {
  if word.is_caseless(want, criteria) and not want.equals_no_case_ascii(have) {
    shared_prefix_size(want.lower_ascii(), have.lower_ascii())
  } else {
    shared_prefix_size(want, have)
  }
}

fn shared_prefix_size(a: [u8], b: [u8]) -> Size {
  var size = 0
  while size < min(a.size, b.size) and a[size] == b[size] { size += 1 }

  size
}

fn pair(answer: Answer, expected: Size, output: Document, got: Size) -> Text {
  want = answer.token(expected)
  have = output.token(got)
  focus = first_difference(want, have, answer.criteria(expected))
  place = output.place(got)
  source = if answer.document.place(expected) == place {
    ""
  } else {
    " (the answer's {answer.document.place(expected)})"
  }

  "{place}: got {quoted(have, focus)}, expected {quoted(want, focus)}{source}"
}
