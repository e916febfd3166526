// These tests call the real C code, in its sandbox.

test "tokens are split at white space, and know their lines" {
  expect Legacy.split("").is_empty() and Legacy.split(" \r\n\t").is_empty()
  expect Legacy.split("12 예\r\n\n x") == [
    Span { start: 0, end: 2, line: 1 },
    Span { start: 3, end: 6, line: 1 },
    Span { start: 10, end: 11, line: 3 },
  ]
}

test "only six bytes separate tokens" {
  byte = u8(each(0..256))
  is_separator = byte == ' ' or 9 <= byte <= 13
  expect Legacy.split(['a', byte, 'b']).size == if is_separator { 2 } else { 1 }
}

table Piece | bytes: Str {
  digit     | "7"
  hangul    | "한"
  zero      | "\0"
  space     | " "
  line_feed | "\n"
  windows   | "\r\n"
}

test "splitting agrees with the words of each line" (pieces: List<Piece>) {
  text = pieces.map(piece => piece.bytes).join("")
  var expected = List<(Int, Str)>()
  for index, line in text.lines() {
    for word in line.words() { expected.push((index + 1, word)) }
  }

  spans = Legacy.split(text)
  expect spans.size == expected.size
  for index, span in spans {
    expect (span.line, text[span.start..span.end]) == expected[index]
  }
}

fn accepts_split(text: Str, spans: [(Size, Size, Size)]) -> Bool {
  is_split(text, spans.map(((start, end, line)) => Span { start, end, line }))
}

test "a wrong split wouldn't get past the check" {
  expect accepts_split("ab\n c ", [(0, 2, 1), (4, 5, 2)])
  wrong: List<List<(Size, Size, Size)>> = [
    [(0, 2, 1)],                        // the last token is dropped
    [(4, 5, 2)],                        // the first is
    [(0, 1, 1), (4, 5, 2)],             // a token is cut short
    [(0, 1, 1), (1, 2, 1), (4, 5, 2)],  // or cut in two
    [(0, 5, 1)],                        // two are joined
    [(0, 2, 1), (4, 5, 2), (4, 5, 2)],  // one is repeated
    [(0, 2, 1), (4, 5, 1)],             // or on the wrong line
    [(0, 2, 1), (4, 7, 2)],             // or past the end
  ]

  for spans in wrong { expect not accepts_split("ab\n c ", spans) }
}

fn difference(expected: Str, output: Str, absolute: Str = "0", relative: Str = "0") -> Size? {
  Legacy.first_difference(expected, output, absolute, relative)
}

test "the old comparison finds a wrong, missing or extra token" {
  expect difference("YES 1.5\n", "YES\n1.50") is none
  expect difference("YES 1.5", "yes 1.5") == 0
  expect difference("YES 1.5", "YES 1.5x") == 1
  expect difference("YES 1.5", "YES") == 1
  expect difference("YES 1.5", "YES 1.5 0") == 2
}

test "the old comparison takes either tolerance" {
  expect difference("100.0", "100.4", absolute: "0.5") is none
  expect difference("100.0", "100.6", absolute: "0.5") == 0
  expect difference("100.0", "100.6", absolute: "0.5", relative: "0.01") is none
  expect difference("100.0", "101.1", absolute: "0.5", relative: "0.01") == 0
}

test "the old comparison keeps its bugs" {
  expect difference("1.5", each("nan", "-NaN", "nan(1)")) is none
  expect difference("9007199254740992", "9007199254740993") is none
  expect difference("1.0", "1.1", absolute: "0.1") == 0
}
