import random
import ./helpers { answer_of, document_of, draw, written }

fn unordered(answer: Str, output: Str, rule_lines: Str = "") -> Difference? {
  compare(answer_of(answer, "absolute 0.1\n{rule_lines}"), document_of(output))
}

test "lines may move, and blank ones don't count" {
  expect unordered("서울 1.0\n부산 2.0\n3\n", "\n3.0\r\n부산 2.1\n\n서울 0.9") is none
  expect unordered("", "\n") is none
}

test "tokens can't move within a line, or to another" {
  expect unordered("1 2", "2 1") == :wrong(0, 0, :different_integer)
  expect unordered("1 2", "1\n2") == :missing(1)
  expect unordered("1\n2", "1 2") == :extra(1)
}

test "a line counts once" {
  expect unordered("1\n1\n2", "2\n1\n2") == :wrong(1, 2, :different_integer)
  expect unordered("1\n1", "1") == :missing(1)
  expect unordered("1", "1\n1") == :extra(1)
}

test "right lines pass where sorting them, or taking the first that fits, would fail" {
  expect unordered("1.00 a\n1.01 b", "1.00 b\n1.01 a") is none
  expect unordered("1.0\n0.9", "1.0\n1.1") is none
  expect unordered("1.0\n1", "1\n1.1") is none
}

test "the blame falls on the leftover line that's most alike" {
  expect unordered("a 1 1.0\nb 2 2.0", "b 2 nan\na 1 1.2") == :wrong(2, 5, :too_far)
}

test "each column is paired and blamed by its own kind" {
  expect unordered("01 5\n1 7", "1 6.9\n01 5.1", "columns text real") is none
  expect unordered("1.0\n2.0", "2\n1.1", "columns integer") == :wrong(0, 1, :different_integer)
  expect unordered("01 02 5\n3 4 6", "1 2 5\n01 02 7", "columns text text real")
    == :wrong(2, 5, :too_far)
}

// The model knows each token as hundredths, and tries every order of the lines.
pub table Sample | text: Str | hundredths: Int? | slack: Int {
  word           | "x"       | none             | 0
  one            | "1"       | 100              | 0
  low            | "0.9"     | 90               | 10
  middle         | "1.0"     | 100              | 10
  high           | "1.10"    | 110              | 10
  beyond         | "111e-2"  | 111              | 10
}

pub fn line_fits(expected: [Sample], got: [Sample]) -> Bool {
  expected.size == got.size and every i, want in expected {
    if want.hundredths is some(a) and got[i].hundredths is some(b) {
      (a - b).abs() <= want.slack
    } else {
      want == got[i]
    }
  }
}

fn some_order_fits(expected: [List<Sample>], got: [List<Sample>]) -> Bool {
  if expected.is_empty() { return got.is_empty() }
  any i in 0..got.size {
    line_fits(expected[0], got[i]) and some_order_fits(expected[1..], got[..i] + got[i + 1..])
  }
}

pub fn text_of(lines: [List<Sample>]) -> Text {
  written(lines.map(line => line.map(sample => Text(sample.text))))
}

pub fn draw_lines(edit rng: random.Rng, most: Int) -> List<List<Sample>> {
  List.filled_by(
    1 + rng.below(most),
    _ => List.filled_by(1 + rng.below(2), _ => draw(edit rng, Sample.all)),
  )
}

test "an output passes exactly if some order of its lines does" (seed: Int) {
  var rng = random.new(seed)
  expected = draw_lines(edit rng, 6)
  var got = copy expected
  for _ in 0..rng.below(4) {
    edit line = got[rng.below(got.size)]
    line[rng.below(line.size)] = draw(edit rng, Sample.all)
  }

  if rng.below(8) == 0 { got.push(got[0]) }
  rng.shuffle(edit got)
  if rng.below(8) == 0 { _ = got.pop() }
  expect (unordered(text_of(expected), text_of(got)) is none) == some_order_fits(expected, got)
}
