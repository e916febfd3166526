// Lemmas about pairings of lines.

part of any_order

// A full pairing only reorders the output's lines.
proof fn Comparison.sizes_agree(self, expected: [Line], got: [Line], partners: [Size?]) {
  require @is_full_pairing(expected, got, partners)
  claim expected.size == got.size
  claim expected.sum(line => line.size) == got.sum(line => line.size)

  spec order = partners.map(partner => Int(partner else 0))
  spec all = range_list(0, got.size)
  prove every line in order { 0 <= line < got.size and all[line] == line }
  same_items_are_permuted(order, all)
  prove expected.sum(line => line.size) == order.sum(line => got.get(line)?.size else 0)
}

proof fn same_items_are_permuted(a: [Int], b: [Int]) {
  require a.all_distinct(n => n), b.all_distinct(n => n)
  require every n in a { b.has(n) }, every n in b { a.has(n) }
  claim is_permutation(a, b)
}

proof fn Comparison.other_counts_cannot_pair(self, expected: [Line], got: [Line]) {
  require expected.sum(line => line.size) != got.sum(line => line.size)
  claim not @can_pair(expected, got)

  prove every partners: List<Size?> {
    if @is_full_pairing(expected, got, partners) {
      expected.sum(line => line.size) == got.sum(line => line.size)
    }
  } by {
    @sizes_agree(expected, got, partners)
  }
}

// If every expected line has a partner and a line is still left, the output has too many.
proof fn Comparison.leftover_is_surplus(self, expected: [Line], got: [Line], partners: [Size?]) {
  require @is_pairing(expected, got, partners), not partners.has(none)
  require not @is_full_pairing(expected, got, partners)
  claim not @can_pair(expected, got)

  pigeonhole_in_range(partners, partner => Int(partner else 0), 0, got.size)
  prove every other: List<Size?> {
    if @is_full_pairing(expected, got, other) { expected.size == got.size }
  } by {
    @sizes_agree(expected, got, other)
  }
}

// Lines that match are a box and a point inside it, so a shortage of points is one of lines too.
proof fn Comparison.shortage_leaves_a_line(
  self,
  expected: [Line],
  wanted: [Size],
  got: [Line],
  offered: [Size],
  size: Int,
  boxes: [List<Range>],
  points: [List<Int>],
  shortage: Shortage,
  partners: [Size?],
) {
  require is_group(wanted, expected, size), is_group(offered, got, size)
  require boxes.size == wanted.size, points.size == offered.size, shortage.is_real(boxes, points)
  require every i, box in boxes {
    every j in 0..points.size {
      if @lines_match(expected[wanted[i]], got[offered[j]]) { pool.lies_inside(points, j, box) }
    }
  }

  claim not @is_full_pairing(expected, got, partners)

  if @is_full_pairing(expected, got, partners) {
    // The crowded lines would need different partners, from a list that's too short.
    spec needed = shortage.boxes.map(box => partners.get(wanted.get(box) else 0) else none)
    spec available = shortage.points.map(point => offered.get(point))

    pigeonhole(needed, line => line, available)
  }
}

proof fn Comparison.every_token_is_matched(
  self,
  expected: [Line],
  got: [Line],
  top: Int,
  partners: [Size?],
) {
  require @match_line_for_line(expected, got, top),
    @is_full_pairing(expected[top..], got[top..], partners)
  require every j in 0..@output.token_count() {
    any line in got { line.has(j) }
  }

  claim judge.has_no_stray_word(@answer, @output)

  prove every row, line in got { @has_no_stray_word(line) } by {
    if row >= top {
      @paired_lines_have_no_stray_word(expected[top..], got[top..], partners)
    }
  }
}

spec fn Comparison.has_no_stray_word(self, line: Line) -> Bool {
  line.end() <= @output.token_count() and every j in line.first..line.end() {
    number.is_number(@output.token(j)) or any i in 0..@answer.token_count() {
      word.is_same(@answer.token(i), @output.token(j), @answer.rules.ignores_case)
    }
  }
}

proof fn Comparison.paired_lines_have_no_stray_word(
  self,
  expected: [Line],
  got: [Line],
  partners: [Size?],
) {
  require @is_full_pairing(expected, got, partners)
  claim every line in got { @has_no_stray_word(line) }
}

// Lines that match one for one hold the same places in their files.
proof fn Comparison.heads_line_up(self, expected: [Line], got: [Line], top: Int) {
  require document.tile(expected, @answer.token_count()), document.tile(got, @output.token_count())
  require @match_line_for_line(expected, got, top)
  claim expected[..top] == got[..top]
  decreases top

  if top > 0 { @heads_line_up(expected, got, top - 1) }
}

// Once the heads match, the files' counts of tokens differ only by what's below them.
proof fn Comparison.surplus_is_below(self, expected: [Line], got: [Line], top: Int) {
  require document.tile(expected, @answer.token_count()), document.tile(got, @output.token_count())
  require @match_line_for_line(expected, got, top)
  claim got.sum(line => line.size) - expected.sum(line => line.size)
    == got[top..].sum(line => line.size) - expected[top..].sum(line => line.size)

  @heads_line_up(expected, got, top)
}

pub proof fn pairing_takes_as_many_tokens(answer: Answer, output: Document) {
  claim if heads_match(answer, output) and can_be_paired(answer, output) {
    answer.token_count() == output.token_count()
  }

  spec comparison = Comparison { answer, output }
  spec top = answer.rules.layout.head_count(answer.lines())
  if heads_match(answer, output) {
    comparison.surplus_is_below(answer.lines(), output.lines(), top)
    if answer.token_count() != output.token_count() {
      comparison.other_counts_cannot_pair(answer.lines()[top..], output.lines()[top..])
    }
  }
}

// Lines that match still do once case is ignored, so the same pairing serves.
pub proof fn ignoring_case_keeps_pairs(strict: Answer, lenient: Answer, output: Document) {
  require lenient.is_caseless_form_of(strict)
  claim if heads_match(strict, output) { heads_match(lenient, output) }
  claim if can_be_paired(strict, output) { can_be_paired(lenient, output) }

  spec before = Comparison { answer: strict, output }
  spec after = Comparison { answer: lenient, output }
  prove every want: Line {
    every have: Line {
      if before.lines_match(want, have) { after.lines_match(want, have) }
    }
  }
}
