// The new verdict on an output whose lines may come in any order.

import ./document { Document, Line }
import ./judge { Difference }
import ./pairing { Range }
import ./ranking
import ./token
import ./tolerance { Tolerance }

type Comparison { answer: read Document, output: read Document, tolerance: read Tolerance }

// Returns none if each line of the answer can have a matching line of the output to itself, with
// none left over.
pub fn compare(answer: Document, output: Document, tolerance: Tolerance) -> Difference? {
  comparison = Comparison { answer, output, tolerance }
  expected = answer.lines()
  got = output.lines()
  partners = comparison.pair_lines(expected, got)

  // The search works on ranks, so each pair that it found is checked again on the tokens.
  var is_used = List.filled(got.size, false)
  for index, partner in partners {
    line = partner else continue
    if is_used[line] or comparison.line_difference(expected[index], got[line]) is not none {
      panic("the search paired lines that don't match, or used one twice")
    }

    is_used[line] = true
  }

  var leftovers = List<Line>()
  for index, line in got {
    if not is_used[index] { leftovers.push(line) }
  }

  unpaired = partners.find_where(partner => partner is none)
    else return leftovers.first().map(line => Difference.extra(line.first))

  comparison.blame(expected[unpaired], leftovers)
}

// Returns the index in `got` of each expected line's partner, for as many as can have one.
fn Comparison.pair_lines(self, expected: [Line], got: [Line]) -> List<Size?> {
  var partners: List<Size?> = List.filled(expected.size, none)
  got_by_size = indexes_by_size(got)
  for size, wanted in indexes_by_size(expected) {
    offered = got_by_size.get(size) else continue
    var boxes = List.filled(wanted.size, List<Range>())
    var points = List.filled(offered.size, List<Int>())
    for column in 0..size {
      ranked = ranking.rank(
        wanted.map(index => @answer.token(expected[index].first + column)),
        offered.map(index => @output.token(got[index].first + column)),
        @tolerance,
      )

      for at, range in ranked.ranges { boxes[at].push(range) }
      for at, rank in ranked.ranks { points[at].push(rank) }
    }

    for at, point in pairing.pair_up(boxes, points) {
      partners[wanted[at]] = point.map(index => offered[index])
    }
  }

  partners
}

fn indexes_by_size(lines: [Line]) -> Map<Size, List<Size>> {
  var groups = Map<Size, List<Size>>()
  for index, line in lines { groups.get_or_insert(line.size, []).push(index) }
  groups
}

// Explains why an expected line has no partner, by the leftover line that's most like it.
fn Comparison.blame(self, expected: Line, leftovers: [Line]) -> Difference {
  closest =
    leftovers.min_by(got => @wrong_token_count(expected, got)) else return :missing(expected.first)
  @line_difference(expected, closest) else panic("two lines that match were both left unpaired")
}

fn Comparison.wrong_token_count(self, expected: Line, got: Line) -> Int {
  var count = (expected.size - got.size).abs()
  for column in 0..min(expected.size, got.size) {
    if @token_difference(expected.first + column, got.first + column) is not none { count += 1 }
  }

  count
}

fn Comparison.line_difference(self, expected: Line, got: Line) -> Difference? {
  for column in 0..min(expected.size, got.size) {
    difference = @token_difference(expected.first + column, got.first + column)
    if difference is not none { return difference }
  }

  if got.size < expected.size { return :missing(expected.first + got.size) }
  if got.size > expected.size { return :extra(got.first + expected.size) }
  none
}

fn Comparison.token_difference(self, expected: Size, got: Size) -> Difference? {
  :wrong(expected, got, try token.mismatch(@answer.token(expected), @output.token(got), @tolerance))
}
