import random
import ./any_order { draw_lines, line_fits, text_of }
import ./helpers { answer_of, document_of }

test "a token's line is expected exactly if it fits one of the answer's below the heads" (
  seed: Int,
  has_head: Bool,
) {
  var rng = random.new(seed)
  expected = draw_lines(edit rng, 6)
  got = draw_lines(edit rng, 3)
  answer = answer_of(text_of(expected), "absolute 0.1\n{if has_head { "head auto" } else { "" }}")
  output = document_of(text_of(got))
  for at, line in got.flat_map(line => line.map(_ => line)) {
    expect is_on_expected_line(answer, output, at)
      == expected[Int(has_head)..].any(wanted => line_fits(wanted, line))
  }
}
