// How one problem is judged.

import ./any_order
import ./document { Document }
import ./judge { Difference }
import ./layout { Columns, Layout }
import ./legacy { Legacy }
import ./token { Kind }
import ./tolerance { Limit, Tolerance }

pub data Rules {
  tolerance: Tolerance = Tolerance {},
  allows_any_order: Bool = false,
  layout: Layout = Layout {},
}

// Whether the output deserves to be accepted.
pub spec fn Rules.are_met(self, answer: Document, output: Document) -> Bool {
  judge.match_in_order(answer, output, @layout.kinds(answer), @tolerance)
    or (@allows_any_order
      and any_order.heads_match(answer, output, @layout, @tolerance)
      and any_order.can_be_paired(answer, output, @layout, @tolerance))
}

// Ignoring case never rejects an output that passes without it, in either order.
pub proof fn ignoring_case_only_permits_more(
  strict: Rules,
  lenient: Rules,
  answer: Document,
  output: Document,
) {
  require lenient.tolerance.is_caseless_form_of(strict.tolerance)
  require lenient.allows_any_order == strict.allows_any_order, lenient.layout == strict.layout
  require strict.layout.kinds(answer) returns _
  claim if strict.are_met(answer, output) { lenient.are_met(answer, output) }

  any_order.ignoring_case_keeps_pairs(
    answer, output, strict.layout, strict.tolerance, lenient.tolerance,
  )
}

// The exact verdict, which is none if the output is accepted. The caller finds the answer's kinds,
// so that a large answer isn't gone through again for each short output.
pub fn Rules.new_verdict(self, answer: Document, kinds: [Kind], output: Document) -> Difference? {
  proved require @layout.gives(kinds, answer)
  claim (result is none) == @are_met(answer, output)
  claim if result is some(difference) {
    judge.is_real(difference, answer, output, kinds, @tolerance)
  }

  // Allowing any order only permits more.
  claim if judge.match_in_order(answer, output, kinds, @tolerance) { result is none }

  // Whatever the rules, nobody passes with too few tokens, too many, or a NaN that wasn't expected.
  claim if result is none {
    answer.token_count() == output.token_count()
      and judge.has_no_stray_word(answer, output, @tolerance)
  }

  // Nor does anybody pass without beginning as the heads do, token for token.
  claim if result is none { judge.begins_with_heads(answer, output, @layout, @tolerance) }

  // Unless its first lines match the heads, an output is blamed as it would be in order.
  claim if not any_order.heads_match(answer, output, @layout, @tolerance) {
    result == judge.in_order(answer, output, kinds, @tolerance)
  }

  in_order = judge.in_order(answer, output, kinds, @tolerance) else return none
  if @allows_any_order and any_order.starts_with_heads(answer, output, @layout, @tolerance) {
    any_order.compare(answer, output, @layout, @tolerance)
  } else {
    in_order
  }
}

// The exact verdict alone. With no token to blame, a wrong count settles it, and no line is paired.
pub fn Rules.accepts(self, answer: Document, kinds: [Kind], output: Document) -> Bool {
  proved require @layout.gives(kinds, answer)
  claim result == @are_met(answer, output)

  proof any_order.pairing_takes_as_many_tokens(answer, output, @layout, @tolerance)
  output.token_count() == answer.token_count() and @new_verdict(answer, kinds, output) is none
}

// The old C module's verdict: the index of the token that it rejects, or none if it accepts.
pub fn Rules.old_verdict(self, answer: Document, output: Document) -> Size? {
  // The module is asked about these two files, under these tolerances, and its word is final.
  claim any Legacy.first_difference(expected, got, absolute, relative) returned verdict {
    expected == answer.bytes
      and got == output.bytes
      and absolute == "{@tolerance.absolute}"
      and relative == "{@tolerance.relative}"
      and verdict == result
  }

  Legacy.first_difference(
    answer.bytes,
    output.bytes,
    "{@tolerance.absolute}",
    "{@tolerance.relative}",
  )
}

pub data BadRule { line_number: Int, mistake: Mistake }

pub table Mistake | message: Str {
  unknown         | "expected `absolute NUMBER`, `relative NUMBER`, `any-order` or `ignore-case`, or kinds after `head` or `columns`"
  bad_limit       | "a tolerance must be a number that isn't negative, such as 0.001 or 1e-6"
  bad_kinds       | "expected one or more of real, integer, text and auto, with spaces between"
  repeated        | "this rule was already given"
}

// Reads a problem's rules.txt. It takes bytes, since a comment may be in an older Korean encoding.
pub fn parse(file: [u8]) -> Rules {
  var rules = Rules {}, seen = Set<Text>()
  text = (file.strip_prefix("\u{feff}") else file).utf8_lossy()
  for index, line in text.replace("\r\n", "\n").replace("\r", "\n").lines() {
    line_number = index + 1
    words = line.cut('#').0.words().list()
    match words {
      [] => continue
      ["absolute", limit] => rules.tolerance.absolute = parse_limit(limit, line_number)
      ["relative", limit] => rules.tolerance.relative = parse_limit(limit, line_number)
      ["any-order"] => rules.allows_any_order = true
      ["ignore-case"] => rules.tolerance.ignores_case = true
      ["head", ..] => rules.layout.heads.push(parse_columns(words[1..], line_number))
      ["columns", ..] => rules.layout.columns = parse_columns(words[1..], line_number)
      else => fail BadRule { line_number, mistake: :unknown }
    }

    if words[0] != "head" and seen.has(words[0]) {
      fail BadRule { line_number, mistake: :repeated }
    }

    seen.add(words[0])
  }

  rules
}

fn parse_limit(text: Str, line_number: Int) -> Limit {
  Limit.read(text) else fail BadRule { line_number, mistake: :bad_limit }
}

fn parse_columns(names: [Str], line_number: Int) -> Columns {
  Columns.from_names(names) else fail BadRule { line_number, mistake: :bad_kinds }
}

pub Rules is Shown {
  fn text(self) -> Text {
    var parts = List<Text>()
    if not @tolerance.absolute.is_zero() { parts.push("absolute {@tolerance.absolute}") }
    if not @tolerance.relative.is_zero() { parts.push("relative {@tolerance.relative}") }
    if parts.is_empty() { parts.push("exact") }
    if @allows_any_order { parts.push("any order") }
    if @tolerance.ignores_case { parts.push("ignore case") }
    for head in @layout.heads { parts.push("head {head.names()}") }
    if @layout.columns is some(columns) { parts.push("columns {columns.names()}") }
    parts.join(", ")
  }
}
