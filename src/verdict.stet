// What the new checker and the old one make of an output.

import ./answer { Answer }
import ./any_order
import ./document { Document }
import ./judge { Difference }
import ./legacy { Legacy }

// Whether the output deserves to be accepted.
pub spec fn meets_rules(answer: Answer, output: Document) -> Bool {
  judge.match_in_order(answer, output)
    or (answer.rules.allows_any_order
      and any_order.heads_match(answer, output)
      and any_order.can_be_paired(answer, output))
}

// Ignoring case never rejects an output that passes without it, in either order.
pub proof fn ignoring_case_only_permits_more(strict: Answer, lenient: Answer, output: Document) {
  require lenient.is_caseless_form_of(strict)
  claim if meets_rules(strict, output) { meets_rules(lenient, output) }

  any_order.ignoring_case_keeps_pairs(strict, lenient, output)
}

// The exact verdict, which is none if the output is accepted.
pub fn by_new_checker(answer: Answer, output: Document) -> Difference? {
  claim (result is none) == meets_rules(answer, output)
  claim if result is some(difference) { judge.is_real(difference, answer, output) }

  // Allowing any order only permits more.
  claim if judge.match_in_order(answer, output) { result is none }

  // Whatever the rules, nobody passes with too few tokens, too many, or a NaN that wasn't expected.
  claim if result is none {
    answer.token_count() == output.token_count() and judge.has_no_stray_word(answer, output)
  }

  // Nor does anybody pass without beginning as the heads do, token for token.
  claim if result is none { judge.begins_with_heads(answer, output) }

  // Unless its first lines match the heads, an output is blamed as it would be in order.
  claim if not any_order.heads_match(answer, output) { result == judge.in_order(answer, output) }

  in_order = judge.in_order(answer, output) else return none
  if answer.rules.allows_any_order and any_order.starts_with_heads(answer, output) {
    any_order.compare(answer, output)
  } else {
    in_order
  }
}

// The exact verdict alone. With no token to blame, a wrong count settles it, and no line is paired.
pub fn accepts(answer: Answer, output: Document) -> Bool {
  claim result == meets_rules(answer, output)

  proof any_order.pairing_takes_as_many_tokens(answer, output)
  output.token_count() == answer.token_count() and by_new_checker(answer, output) is none
}

// The old C module's verdict: the index of the token that it rejects, or none if it accepts.
pub fn by_old_checker(answer: Answer, output: Document) -> Size? {
  spec tolerance = answer.rules.tolerance

  // The module is asked about these two files, under these tolerances, and its word is final.
  claim any Legacy.first_difference(expected, got, absolute, relative) returned verdict {
    expected == answer.document.bytes
      and got == output.bytes
      and absolute == "{tolerance.absolute}"
      and relative == "{tolerance.relative}"
      and verdict == result
  }

  Legacy.first_difference(
    answer.document.bytes,
    output.bytes,
    "{answer.rules.tolerance.absolute}",
    "{answer.rules.tolerance.relative}",
  )
}
