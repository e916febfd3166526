test "a long token isn't cut inside a character" {
  expect quoted("a{"한".repeat(100)}") == "\"a{"한".repeat(15)}…\" (301 bytes)"
}

test "a long token that's shown from its start has no dots before it" {
  expect quoted("한".repeat(100), focus: 26) == "\"{"한".repeat(16)}…\" (300 bytes)"
}

test "dots stand just where part of a token is left out" {
  (first, middle, last) =
    each(("<", "a", ">"), ("à", "é", "ü"), ("앞", "한", "뒤"), ("🌱", "😀", "🌳"))
  token = "{first}{middle.repeat(60)}{last}"
  text = quoted(token, focus: each(0..token.size))
  expect text.starts_with("\"…") != text.contains(first)
  expect text.contains("…\"") != text.contains(last)
}

test "bytes that can't be seen are spelled out" {
  expect quoted("\u{1b}[2J") == `"\x1b[2J"`
  expect quoted("\u{feff}1\u{3000}") == `"\xef\xbb\xbf1\xe3\x80\x80"`
  expect quoted([0xbf, 0xb9]) == `"\xbf\xb9"`
}

test "no token puts a control character in a message" (token: List<u8>, focus: u8) {
  expect quoted(token + token + token, focus).char_list().all(char => not char.is_unsafe_to_print())
}

// Reads shown text as a person would. A backslash that starts no escape makes it unreadable.
fn read_back(shown: [u8]) -> List<u8>? {
  match shown {
    [] => some([])
    ['\\', '\\', ..] => concat([`\`, try read_back(shown[2..])])
    ['\\', 'x', _, _, ..] =>
      concat([[u8(try shown[2..4].parse_digits(16))], try read_back(shown[4..])])
    ['\\', ..] => none
    else => concat([shown[..1], try read_back(shown[1..])])
  }
}

type Piece = backslash | x | hex_digits | hangul | byte(u8)

test "what's shown reads back as its bytes, so no two tokens are shown alike" (
  pieces: List<Piece>,
) {
  var token = List<u8>()
  for piece in pieces {
    match piece {
      :backslash => token.push('\\')
      :x => token.push('x')
      :hex_digits => token.extend("b9")
      :hangul => token.extend("한")
      :byte(byte) => token.push(byte)
    }
  }

  expect read_back(escaped(token)) == token
}
