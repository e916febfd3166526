// Chooses which token to blame where lines may have moved. That's a guess, and changes no verdict.

import ./answer { Answer }
import ./document { Document, Line }
import ./judge { Difference }
import ./ranking
import ./scale
import ./token { Value }

// Explains why an expected line has no partner, by the leftover line that's most like it.
pub fn unpaired_line(
  answer: Answer,
  output: Document,
  expected: Line,
  leftovers: [Line],
) -> Difference {
  proved require expected.size > 0, expected.end() <= answer.token_count()
  proved require every line in leftovers { line.end() <= output.token_count() }
  claim judge.is_real(result, answer, output)

  // The expected line is read just once, since it may be long and the leftovers many.
  values = List.filled_by(
    expected.size,
    column => Value.of(answer.token(expected.first + column), answer.rules.column_criteria(column)),
  )
  closest = leftovers.min_by(got => wrong_token_count(answer, output, values, got))
    else return :missing(expected.first)
  judge.line_difference(answer, output, expected, closest)
    else panic("two lines that match were both left unpaired")
}

fn wrong_token_count(answer: Answer, output: Document, expected: [Value], got: Line) -> Int {
  var count = (expected.size - got.size).abs()
  for column in 0..min(expected.size, got.size) {
    criteria = answer.rules.column_criteria(column)
    value = scale.read_against(expected[column], output.token(got.first + column), criteria)
    if expected[column].mismatch(value, criteria.tolerance) is not none { count += 1 }
  }

  count
}

// Explains the new rejection of an output that the old module accepted. `found` is what `check`
// would say. Such an output has a token for each of the answer's, in the same order, so it can be
// compared in place whatever the rules.
pub fn lost_verdict(answer: Answer, output: Document, found: Difference) -> Difference {
  // The token that was found is preferred, since an earlier one may be on a line that's only moved.
  preferred = if found is :wrong(_, at, _) {
    judge.token_difference(answer, output, at, at)
  } else {
    none
  }

  in_place =
    preferred else judge.in_order(answer, output) else panic("what passes in order is accepted")

  // A line that the answer has may be right, and just moved, so then `check`'s guess is better.
  if in_place != found
      and in_place is :wrong(_, at, _)
      and is_on_expected_line(answer, output, at) {
    return found
  }

  in_place
}

// Whether the output's token at `at` is on a line that matches one of the answer's below the heads.
fn is_on_expected_line(answer: Answer, output: Document, at: Size) -> Bool {
  got = output.lines().first_where(line => at < line.first + line.size)
    else panic("every token is on a line")
  lines = answer.lines()
  var candidates =
    lines[answer.rules.layout.head_count(lines)..].filter(line => line.size == got.size)

  // Ranking reads the output's token just once, and it may be long and the candidates many.
  for column in 0..got.size {
    ranked = ranking.rank(
      candidates.map(line => answer.token(line.first + column)),
      [output.token(got.first + column)],
      answer.rules.column_criteria(column),
    )

    var matching = List<Line>()
    for index, range in ranked.ranges {
      if range.low <= ranked.ranks[0] <= range.high { matching.push(candidates[index]) }
    }

    candidates = matching
  }

  not candidates.is_empty()
}
