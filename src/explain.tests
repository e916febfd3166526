import ./helpers { answer_of, document_of }

fn explained(answer: Str, output: Str, cause: Difference, rule_lines: Str = "") -> Text {
  difference(answer_of(answer, rule_lines), document_of(output), cause)
}

test "a difference says where it is" {
  expect explained("1\n2 3", "1\n2 4", :wrong(2, 2, :different_integer))
    == `line 2, token 2: got "4", expected "3": a different integer`
  expect explained("1\n예", "1 아니오", :wrong(1, 1, :different_word))
    == `line 1, token 2: got "아니오", expected "예" (the answer's line 2, token 1): a different word`
  expect explained("1\n\n2", "1", :missing(1)) == `missing "2", from the answer's line 3, token 1`
  expect explained("1", "1 2", :extra(1)) == `line 1, token 2: got "2", expected nothing more`
}

test "long tokens are shown where they differ" {
  side = "1".repeat(1000)
  text = explained("{side}2{side}", "{side}3{side}", :wrong(0, 0, :different_integer))
  expect text.contains("got \"…{side[..24]}3{side[..23]}…\" (2,001 bytes)")
  expect text.contains("expected \"…{side[..24]}2{side[..23]}…\" (2,001 bytes)")
  expect quoted("a{"한".repeat(100)}") == "\"a{"한".repeat(15)}…\" (301 bytes)"
}

test "a long word is shown as it was written, around the first difference that counts" {
  (upper, lower) = ("A".repeat(100), "a".repeat(100))
  (answer, output) = ("{upper}X{upper}", "{lower}y{lower}")
  cause = Difference.wrong(0, 0, :different_word)
  text = explained(answer, output, cause, "ignore-case")
  expect text.contains("got \"…{lower[..24]}y{lower[..23]}…\"")
  expect text.contains("expected \"…{upper[..24]}X{upper[..23]}…\"")
  expect explained(answer, lower, cause, "ignore-case").contains("got \"…{lower[..48]}\"")
  expect explained(answer, output, cause, each("", "ignore-case\ncolumns text"))
    .contains("got \"{lower[..48]}…\"")
}

test "a long number is shown in the same way whether or not case is ignored" {
  zeros = "0".repeat(100)
  cause = Difference.wrong(0, 0, :too_far)
  expect explained("1e{zeros}1", "1E{zeros}2", cause, "ignore-case")
    == explained("1e{zeros}1", "1E{zeros}2", cause)
}

test "a long token that's shown from its start has no dots before it" {
  expect quoted("한".repeat(100), focus: 26) == "\"{"한".repeat(16)}…\" (300 bytes)"
}

test "dots stand just where part of a token is left out" {
  (first, middle, last) =
    each(("<", "a", ">"), ("à", "é", "ü"), ("앞", "한", "뒤"), ("🌱", "😀", "🌳"))
  token = "{first}{middle.repeat(60)}{last}"
  text = quoted(token, focus: each(0..token.size))
  expect text.starts_with("\"…") != text.contains(first)
  expect text.contains("…\"") != text.contains(last)
}

test "bytes that can't be seen are spelled out" {
  expect quoted("\u{1b}[2J") == `"\x1b[2J"`
  expect quoted("\u{feff}1\u{3000}") == `"\xef\xbb\xbf1\xe3\x80\x80"`
  expect quoted([0xbf, 0xb9]) == `"\xbf\xb9"`
}

test "no token puts a control character in a message" (token: List<u8>, focus: u8) {
  expect quoted(token + token + token, focus).char_list().all(char => not char.is_unsafe_to_print())
}

// Reads shown text as a person would. A backslash that starts no escape makes it unreadable.
fn read_back(shown: [u8]) -> List<u8>? {
  match shown {
    [] => some([])
    ['\\', '\\', ..] => concat([`\`, try read_back(shown[2..])])
    ['\\', 'x', _, _, ..] =>
      concat([[u8(try shown[2..4].parse_digits(16))], try read_back(shown[4..])])
    ['\\', ..] => none
    else => concat([shown[..1], try read_back(shown[1..])])
  }
}

type Piece = backslash | x | hex_digits | hangul | byte(u8)

test "what's shown reads back as its bytes, so no two tokens are shown alike" (
  pieces: List<Piece>,
) {
  var token = List<u8>()
  for piece in pieces {
    match piece {
      :backslash => token.push('\\')
      :x => token.push('x')
      :hex_digits => token.extend("b9")
      :hangul => token.extend("한")
      :byte(byte) => token.push(byte)
    }
  }

  expect read_back(escaped(token)) == token
}
