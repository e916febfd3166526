import random
import ./helpers { answer_of, document_of, draw, written }

fn outcome(rules: Str, answer: Str, output: Str) -> Outcome {
  Outcome.of(answer_of(answer, rules), document_of(output))
}

test "the checkers agree on ordinary outputs" {
  expect outcome("absolute 0.1", "예 1.0", "예 1.05") == :passes_both
  expect outcome("absolute 0.1", "예 1.0", each("예 1.2", "예", "예 inf")) == :fails_both
  expect outcome("any-order", "1 2", "1\n2") == :passes_both
  expect outcome("any-order", "1 2 3", "1\n2\n3") == :passes_both
}

test "what the old module let through now fails" {
  expect outcome("", "1 1.5", "1 nan")
    == :now_fails(`line 1, token 2: got "nan", expected "1.5": not a finite number`)
  expect outcome("", "9007199254740992", "9007199254740993") is :now_fails(_)
  expect outcome("", "16", "0x10") is :now_fails(_)
  expect outcome("relative 1e-6", "1.0e999", "inf") is :now_fails(_)
  expect outcome("absolute 0.5", "1.0", "1.50000000000000000001") is :now_fails(_)
}

test "with lines in any order, a change isn't blamed on a token that's right" {
  expect outcome("any-order", "0.0 0.0 1.0\n0.0 1.0 1.0", "nan nan nan\n0.0 1.0 nan")
    == :now_fails(`line 1, token 1: got "nan", expected "0.0": not a finite number`)
}

test "lines that only floats confuse may swap without taking the blame" {
  even = "9007199254740992"
  odd = "9007199254740993"
  expect outcome("any-order", "{even}\n{odd}\n5", "{odd}\n{even}\nnan")
    == :now_fails(`line 3, token 1: got "nan", expected "5": not a finite number`)
}

test "a change isn't blamed on a line that's right and only moved" {
  n = "100000000000000000"
  expect outcome("any-order", "{n}1 {n}2\n{n}3 {n}4\n", "{n}3 {n}4\n{n}3 {n}2\n") == :now_fails(
    "line 2, token 1: got \"{n}3\", expected \"{n}1\" (the answer's line 1, token 1): a different integer"
  )
  expect outcome("any-order\nhead integer\ncolumns text", "2\n01 02\n1 2\n", "2\n1 2\n1 02\n")
    == :now_fails(
      `line 3, token 1: got "1", expected "01" (the answer's line 2, token 1): a different word`
    )
}

test "a line that matches none of the answer's is blamed, even if check guesses another" {
  expect outcome("any-order", "1.0 2.0 3.0\n4.0 2.0 3.0\n", "nan nan nan\n4.0 nan 3.0\n")
    == :now_fails(`line 1, token 1: got "nan", expected "1.0": not a finite number`)
}

// One token of an answer, and the ways to print it that the old module didn't mind.
data Printed { is_one: Bool, starts_line: Bool, is_nan: Bool, has_break_moved: Bool }

test "a change is blamed on a place where the output differs" (tokens: [Printed; 6]) {
  var answer = "0.5", output = "0.5", faults = List<Text>(), line = 1, column = 1
  for token in tokens {
    value = if token.is_one { "1.0" } else { "0.0" }
    answer.add("{if token.starts_line { "\n" } else { " " }}{value}")
    if token.starts_line != token.has_break_moved {
      output.add("\n")
      line += 1
      column = 0
    }

    column += 1
    output.add(" {if token.is_nan { "nan" } else { value }}")
    if token.is_nan { faults.push("line {line}, token {column}:") }
  }

  if outcome(each("", "any-order"), answer, output) is :now_fails(cause) {
    expect faults.any(place => cause.starts_with(place))
  } else {
    expect not tokens.any(token => token.is_nan)
  }
}

// Breaks the tokens into lines, with a break before each token that's marked.
fn in_lines(tokens: [Text], breaks: [Bool]) -> List<List<Text>> {
  var lines = List<List<Text>>()
  for at, token in tokens {
    if at == 0 or breaks[at] { lines.push([]) }
    lines[lines.size - 1].push(token)
  }

  lines
}

test "a line of the answer is blamed only where check blames it, and other blame stays in place" (
  seed: Int,
  has_head: Bool,
) {
  // As floats these are all alike, and as text they all differ.
  spellings: List<Text> = ["1", "01", "1.0"]
  var rng = random.new(seed)
  wanted = List.filled_by(2 + rng.below(7), _ => draw(edit rng, spellings))
  printed = wanted.map(token => if rng.below(2) == 0 { token } else { draw(edit rng, spellings) })
  breaks = wanted.map(_ => rng.below(3) > 0)
  expected = in_lines(wanted, breaks)
  got = in_lines(printed, breaks.map(is_break => is_break != (rng.below(8) == 0)))

  rule_lines = "any-order\ncolumns text\n{if has_head { "head text" } else { "" }}"
  answer = answer_of(written(expected), rule_lines)
  output = document_of(written(got))
  found = verdict.by_new_checker(answer, output) else return

  at = if found is :wrong(_, named, _) and wanted[named] != printed[named] {
    named
  } else {
    List
        .filled_by(wanted.size, index => index)
        .first_where(index => wanted[index] != printed[index])
      else panic("a rejected output differs somewhere")
  }

  line = got.flat_map(line => line.map(_ => line))[at]
  cause = if expected[Int(has_head)..].has(line) { found } else { :wrong(at, at, :different_word) }
  expect Outcome.of(answer, output) == :now_fails(explain.difference(answer, output, cause))
}

test "what the old module wrongly rejected now passes" {
  expect outcome("absolute 0.1\n{each("", "any-order")}", "1.0", "1.1") == :now_passes(
    `line 1, token 1: got "1.1", expected "1.0": within the tolerance, but not as floats`
  )
  expect outcome("any-order", "0\n1\n2", "0\n2\n1")
    == :now_passes(`line 2, token 1: got "2", expected "1": the lines are in another order`)
}

test "a change is explained by the kind of the answer's token" {
  order = each("", "any-order")
  expect outcome("columns text\n{order}", "0101", "101")
    == :now_fails(`line 1, token 1: got "101", expected "0101": a different word`)
  expect outcome("absolute 0.1\ncolumns text integer\n{order}", "a 4.0", "a 4.01")
    == :now_fails(`line 1, token 2: got "4.01", expected "4.0": a different integer`)
  expect outcome("absolute 0.1\ncolumns text real\n{order}", "a 1", "a 1.1") == :now_passes(
    `line 1, token 2: got "1.1", expected "1": within the tolerance, but not as floats`
  )
}

test "case is the reason only where the token needs it to be ignored" {
  given = "ignore-case\nany-order\nabsolute 0.1"
  (output, reason) = each(
    ("yes 1.0\nNO", `got "yes", expected "YES": the same word in another case`),
    ("no\nyes 1.0", `got "no", expected "YES": the lines are in another order`),
    ("YES 1.1\nno", `got "1.1", expected "1.0": within the tolerance, but not as floats`),
  )
  expect outcome(given, "YES 1.0\nNO", output) is :now_passes(cause) and cause.ends_with(reason)
}

test "a long word that now passes is shown where it differs, in case if in nothing else" {
  (upper, lower) = ("A".repeat(100), "a".repeat(100))
  output = each("{upper}x\n{upper}Y", "{lower}y\n{lower}x")
  expect outcome("ignore-case\nany-order", "{upper}X\n{upper}Y", output) is :now_passes(cause)
    and cause.contains("expected \"…{upper[..47]}X\"")
}

test "a new rejection isn't blamed on case that's ignored" {
  expect outcome("ignore-case\n{each("", "any-order")}", "INF 5", "inf nan")
    == :now_fails(`line 1, token 2: got "nan", expected "5": not a finite number`)
}

fn with_outcomes(outcomes: [Outcome]) -> Submission {
  trials =
    List.filled_by(outcomes.size, at => Trial { test_name: "{at + 1}", outcome: outcomes[at] })
  Submission { member: "민수", problem: "A", name: "1", trials }
}

fn cause_names(outcomes: [Outcome]) -> List<Text> {
  with_outcomes(outcomes).causes().map(trial => trial.test_name)
}

test "a test is a cause only if the whole verdict changes" {
  expect cause_names([:now_fails(""), :passes_both, :now_fails("")]) == ["1", "3"]
  expect cause_names([:passes_both, :now_passes("")]) == ["2"]
  expect cause_names([:now_passes(""), each(:fails_both, :now_fails(""), :unsaved)]).is_empty()
}

test "a rerun is asked for only if it could get the submission accepted" {
  expect with_outcomes([:now_passes(""), :unsaved, :unsaved]).tests_to_rerun() == ["2", "3"]
  expect with_outcomes([each(:fails_both, :now_fails("")), :unsaved]).tests_to_rerun().is_empty()
}
