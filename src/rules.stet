// How one problem is judged.

import ./layout { Columns, Layout }
import ./token { Criteria, Kind }
import ./tolerance { Limit, Tolerance }

pub data Rules {
  tolerance: Tolerance = Tolerance {},
  allows_any_order: Bool = false,
  ignores_case: Bool = false,
  layout: Layout = Layout {},
}

// What a token of this kind is matched by.
pub fn Rules.criteria(self, kind: Kind) -> Criteria {
  // The claims about verdicts call this too, so they wouldn't notice if it dropped a rule.
  claim result.kind == kind and result.tolerance == @tolerance
  claim result.ignores_case == @ignores_case

  Criteria { kind, tolerance: @tolerance, ignores_case: @ignores_case }
}

// The same, for a column below the heads.
pub fn Rules.column_criteria(self, column: Size) -> Criteria {
  @criteria(@layout.column_kind(column))
}

pub data BadRule { line_number: Int, mistake: Mistake }

pub table Mistake | message: Str {
  unknown         | "expected `absolute NUMBER`, `relative NUMBER`, `any-order` or `ignore-case`, or kinds after `head` or `columns`"
  bad_limit       | "a tolerance must be a number that isn't negative, such as 0.001 or 1e-6"
  bad_kinds       | "expected one or more of real, integer, text and auto, with spaces between"
  repeated        | "this rule was already given"
}

// Reads a problem's rules.txt. It takes bytes, since a comment may be in an older Korean encoding.
pub fn parse(file: [u8]) -> Rules {
  var rules = Rules {}, seen = Set<Text>()
  text = (file.strip_prefix("\u{feff}") else file).utf8_lossy()
  for index, line in text.replace("\r\n", "\n").replace("\r", "\n").lines() {
    line_number = index + 1
    words = line.cut('#').0.words().list()
    match words {
      [] => continue
      ["absolute", limit] => rules.tolerance.absolute = parse_limit(limit, line_number)
      ["relative", limit] => rules.tolerance.relative = parse_limit(limit, line_number)
      ["any-order"] => rules.allows_any_order = true
      ["ignore-case"] => rules.ignores_case = true
      ["head", ..] => rules.layout.heads.push(parse_columns(words[1..], line_number))
      ["columns", ..] => rules.layout.columns = parse_columns(words[1..], line_number)
      else => fail BadRule { line_number, mistake: :unknown }
    }

    if words[0] != "head" and seen.has(words[0]) {
      fail BadRule { line_number, mistake: :repeated }
    }

    seen.add(words[0])
  }

  rules
}

fn parse_limit(text: Str, line_number: Int) -> Limit {
  Limit.read(text) else fail BadRule { line_number, mistake: :bad_limit }
}

fn parse_columns(names: [Str], line_number: Int) -> Columns {
  Columns.from_names(names) else fail BadRule { line_number, mistake: :bad_kinds }
}

pub Rules is Shown {
  fn text(self) -> Text {
    var parts = List<Text>()
    if not @tolerance.absolute.is_zero() { parts.push("absolute {@tolerance.absolute}") }
    if not @tolerance.relative.is_zero() { parts.push("relative {@tolerance.relative}") }
    if parts.is_empty() { parts.push("exact") }
    if @allows_any_order { parts.push("any order") }
    if @ignores_case { parts.push("ignore case") }
    for head in @layout.heads { parts.push("head {head.names()}") }
    if @layout.columns is some(columns) { parts.push("columns {columns.names()}") }
    parts.join(", ")
  }
}
