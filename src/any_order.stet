// The new verdict on an output whose lines may come in any order, below any heads.

part proofs/any_order

import ./answer { Answer }
import ./blame
import ./document { Document, Line }
import ./judge { Difference }
import ./number
import ./pairing { Shortage }
import ./pool { Range }
import ./ranking
import ./runaway { is_runaway }
import ./word

type Comparison { answer: read Answer, output: read Document }

// The line is one of the answer's, and its tokens have the kinds that the layout gives its columns.
spec fn Comparison.is_in_columns(self, line: Line) -> Bool {
  line.end() <= @answer.token_count() and every column in 0..line.size {
    @answer.kinds[line.first + column] == @answer.rules.layout.column_kind(column)
  }
}

spec fn Comparison.lines_match(self, expected: Line, got: Line) -> Bool {
  judge.lines_match(@answer, @output, expected, got)
}

// Each expected line that has a partner matches it, and has it to itself.
spec fn Comparison.is_pairing(self, expected: [Line], got: [Line], partners: [Size?]) -> Bool {
  partners.size == expected.size and every index, partner in partners {
    if partner is some(line) {
      line < got.size
        and @lines_match(expected[index], got[line])
        and every other in 0..index { partners[other] != partner }
    }
  }
}

// A pairing that leaves no line of either file over.
spec fn Comparison.is_full_pairing(self, expected: [Line], got: [Line], partners: [Size?]) -> Bool {
  @is_pairing(expected, got, partners) and not partners.has(none) and every line in 0..got.size {
    any partner in partners { partner is some(used) and used == line }
  }
}

spec fn Comparison.can_pair(self, expected: [Line], got: [Line]) -> Bool {
  any partners: List<Size?> { @is_full_pairing(expected, got, partners) }
}

spec fn Comparison.match_line_for_line(self, expected: [Line], got: [Line], count: Int) -> Bool {
  0 <= count <= min(expected.size, got.size)
    and every row in 0..count { @lines_match(expected[row], got[row]) }
}

// The output's first lines match the answer's heads, line for line.
pub spec fn heads_match(answer: Answer, output: Document) -> Bool {
  comparison = Comparison { answer, output }
  comparison.match_line_for_line(
    answer.lines(),
    output.lines(),
    answer.rules.layout.head_count(answer.lines()),
  )
}

// Below the heads, the lines of the two files can be paired off, so that each pair matches.
pub spec fn can_be_paired(answer: Answer, output: Document) -> Bool {
  comparison = Comparison { answer, output }
  top = answer.rules.layout.head_count(answer.lines())
  top <= output.lines().size and comparison.can_pair(answer.lines()[top..], output.lines()[top..])
}

pub fn starts_with_heads(answer: Answer, output: Document) -> Bool {
  claim result == heads_match(answer, output)
  claim if result { judge.begins_with_heads(answer, output) }

  if answer.rules.layout.heads.is_empty() { return true }
  expected = answer.lines()
  got = output.lines()
  for row in 0..answer.rules.layout.head_count(expected) {
    if row >= got.size
        or judge.line_difference(answer, output, expected[row], got[row]) is not none {
      return false
    }
  }

  spec comparison = Comparison { answer, output }
  proof comparison.heads_line_up(expected, got, answer.rules.layout.head_count(expected))
  true
}

// Returns none if each line of the answer below its heads can have a matching line of the output to
// itself, with none left over.
pub fn compare(answer: Answer, output: Document) -> Difference? {
  proved require heads_match(answer, output)
  claim (result is none) == can_be_paired(answer, output)
  claim if result is none { answer.token_count() == output.token_count() }
  claim if result is none { judge.has_no_stray_word(answer, output) }
  claim if result is some(difference) { judge.is_real(difference, answer, output) }

  comparison = Comparison { answer, output }
  if is_runaway(output.token_count(), answer) {
    spec skipped = answer.rules.layout.head_count(answer.lines())
    proof comparison.surplus_is_below(answer.lines(), output.lines(), skipped)
    proof comparison.other_counts_cannot_pair(answer.lines()[skipped..], output.lines()[skipped..])
    return :extra(answer.token_count())
  }

  answer_lines = answer.lines()
  output_lines = output.lines()
  top = answer.rules.layout.head_count(answer_lines)
  expected = answer_lines[top..]
  got = output_lines[top..]
  partners = comparison.pair_lines(expected, got)
  leftovers = comparison.checked_leftovers(expected, got, partners)
  if partners.find_where(partner => partner is none) is some(unpaired) {
    return blame.unpaired_line(answer, output, expected[unpaired], leftovers)
  }

  if leftovers.first() is some(line) {
    proof comparison.leftover_is_surplus(expected, got, partners)
    return :extra(line.first)
  }

  proof comparison.sizes_agree(expected, got, partners)
  proof comparison.surplus_is_below(answer_lines, output_lines, top)
  proof comparison.every_token_is_matched(answer_lines, output_lines, top, partners)
  none
}

// The search works on ranks, so each pair that it found is checked again on the tokens. Returns the
// lines of the output that weren't used.
fn Comparison.checked_leftovers(
  self,
  expected: [Line],
  got: [Line],
  partners: [Size?],
) -> List<Line> {
  proved require partners.size == expected.size
  proved require every line in expected { line.end() <= @answer.token_count() }
  proved require every line in got { line.end() <= @output.token_count() }
  claim @is_pairing(expected, got, partners)
  claim every line in result { got.has(line) }
  claim result.is_empty() == every line in 0..got.size {
    any partner in partners { partner is some(used) and used == line }
  }

  var is_used = List.filled(got.size, false)
  for index, partner in partners {
    // The pairs so far are sound, and `is_used` marks just their lines.
    invariant @is_pairing(expected[..index], got, partners[..index])
    invariant every line in 0..got.size {
      is_used[line] == any done in partners[..index] { done is some(used) and used == line }
    }

    line = partner else continue
    if is_used[line]
        or judge.line_difference(@answer, @output, expected[index], got[line]) is not none {
      panic("the search paired lines that don't match, or used one twice")
    }

    is_used[line] = true
  }

  var leftovers = List<Line>()
  for index, line in got {
    if not is_used[index] { leftovers.push(line) }
  }

  leftovers
}

// Returns the index in `got` of each expected line's partner, for as many as can have one.
fn Comparison.pair_lines(self, expected: [Line], got: [Line]) -> List<Size?> {
  proved require every line in expected { @is_in_columns(line) }
  proved require every line in got { line.end() <= @output.token_count() }
  claim result.size == expected.size
  claim if result.has(none) { not @can_pair(expected, got) }

  var partners: List<Size?> = List.filled(expected.size, none)
  got_by_size = indexes_by_size(got)
  expected_by_size = indexes_by_size(expected)
  for size, wanted in expected_by_size {
    invariant if @can_pair(expected, got) {
      every index, line in expected { _rest.has(line.size) or partners[index] is not none }
    }

    offered = got_by_size.get(size) else continue
    points = @pair_group(expected, wanted, got, offered, size)
    spec before = partners
    for at, point in points {
      invariant if @can_pair(expected, got) {
        (every index, partner in before { partner is none or partners[index] is not none })
          and every index in wanted[..at] { partners[index] is not none }
      }

      partners[wanted[at]] = point.map(index => offered[index])
    }
  }

  partners
}

// Pairs the lines that have `size` tokens. Returns each wanted line's position in `offered`.
fn Comparison.pair_group(
  self,
  expected: [Line],
  wanted: [Size],
  got: [Line],
  offered: [Size],
  size: Size,
) -> List<Size?> {
  proved require is_group(wanted, expected, size), is_group(offered, got, size)
  proved require every line in expected { @is_in_columns(line) }
  proved require every line in got { line.end() <= @output.token_count() }
  claim result.size == wanted.size
  claim if result.has(none) { not @can_pair(expected, got) }

  var boxes = List.filled(wanted.size, List<Range>())
  var points = List.filled(offered.size, List<Int>())
  for column in 0..size {
    invariant boxes.size == wanted.size and every box in boxes { box.size == column }
    invariant points.size == offered.size and every point in points { point.size == column }
    invariant every i, box in boxes {
      every j, point in points {
        if @lines_match(expected[wanted[i]], got[offered[j]]) {
          every done in 0..column { box[done].has(point[done]) }
        }
      }
    }

    ranked = ranking.rank(
      wanted.map(index => @answer.token(expected[index].first + column)),
      offered.map(index => @output.token(got[index].first + column)),
      @answer.rules.column_criteria(column),
    )

    // Every expected line has the same kind in this column, so one ranking serves them all.
    prove every i, range in ranked.ranges {
      every j, rank in ranked.ranks {
        if @lines_match(expected[wanted[i]], got[offered[j]]) { range.has(rank) }
      }
    }

    add_column(edit boxes, ranked.ranges)
    add_column(edit points, ranked.ranks)
  }

  prove every shortage: Shortage {
    every partners: List<Size?> {
      if shortage.is_real(boxes, points) { not @is_full_pairing(expected, got, partners) }
    }
  } by {
    @shortage_leaves_a_line(expected, wanted, got, offered, size, boxes, points, shortage, partners)
  }

  pairing.pair_up(boxes, points)
}

fn add_column<T: Plain>(edit rows: [List<T>], column: [T]) {
  proved require rows.size == column.size
  claim every at, row in rows { identical(row, (old rows)[at] + [column[at]]) }

  for at, item in column { rows[at].push(item) }
}

// The indexes of all the lines that have `size` tokens, each once.
spec fn is_group(indexes: [Size], lines: [Line], size: Int) -> Bool {
  indexes.all_distinct(index => index)
    and (every index in indexes { index < lines.size and lines[index].size == size })
    and every index, line in lines { line.size != size or indexes.any(listed => listed == index) }
}

fn indexes_by_size(lines: [Line]) -> Map<Size, List<Size>> {
  claim every size, indexes in result { is_group(indexes, lines, size) }
  claim every line in lines { result.has(line.size) }

  var groups = Map<Size, List<Size>>()
  for index, line in lines {
    invariant every size: Size {
      if groups.get(size) is some(indexes) { is_group(indexes, lines[..index], size) }
    }

    invariant every done in lines[..index] { groups.has(done.size) }

    groups.get_or_insert(line.size, []).push(index)
  }

  groups
}
