// An expected answer or a saved output, split into tokens by the club's C module.

import ./legacy { Legacy, Span }

pub type Document { pub readonly bytes: List<u8>, spans: List<Span> }
  claim every span in @spans { span.end <= @bytes.size }

pub fn Document.new(take bytes: List<u8>) -> Document {
  claim result.bytes == old bytes and legacy.is_split(result.bytes, result.spans)
  claim result.token_count() == legacy.token_count(result.bytes)

  spans = Legacy.split(bytes)
  Document { bytes, spans }
}

pub fn Document.token_count(self) -> Size { @spans.size }

pub fn Document.token(self, index: Size) -> [u8] { @bytes[@spans[index].start..@spans[index].end] }

// The marks are UTF-8's, and UTF-16's in either order of bytes.
pub fn Document.has_byte_order_mark(self) -> Bool {
  @bytes[..] is [0xef, 0xbb, 0xbf, ..] | [0xff, 0xfe, ..] | [0xfe, 0xff, ..]
}

// Says where a token is, as in "line 3, token 2", where both are counted from 1.
pub fn Document.place(self, index: Size) -> Text {
  line = @spans[index].line
  first_on_line = @spans.partition_point(span => span.line < line)
  "line {line}, token {index - first_on_line + 1}"
}

// Returns the bytes with other text in place of some tokens, which have to be listed in order.
pub fn Document.replacing(self, replacements: [(Size, Text)]) -> List<u8> {
  var bytes = List<u8>(), copied = 0
  for (index, text) in replacements {
    bytes.extend(@bytes[copied..@spans[index].start])
    bytes.extend(text)
    copied = @spans[index].end
  }

  bytes.extend(@bytes[copied..])
  bytes
}

// The tokens `first..first + size`.
pub data Line { first: Size, size: Size }

pub spec fn Line.end(self) -> Int { @first + @size }

pub spec fn Line.has(self, index: Int) -> Bool { @first <= index < @end() }

// Whether the lines take up the tokens `0..count`, one after another, with none empty.
pub spec fn tile(lines: [Line], count: Int) -> Bool {
  (lines.last().map(line => line.end()) else 0) == count and every at, line in lines {
    line.size > 0
      and line.end() <= count
      and line.first == if at == 0 { 0 } else { lines[at - 1].end() }
  }
}

// The lines that have tokens, so blank ones are left out.
pub fn Document.lines(self) -> List<Line> {
  claim tile(result, @token_count())
  claim result.sum(line => line.size) == @token_count()
  claim every index in 0..@token_count() {
    any line in result { line.has(index) }
  }

  // A line ends where the file's line does, and nowhere else.
  claim every line in result {
    every index in line.first..line.end() { @spans[index].line == @spans[line.first].line }
  }

  claim every line in result {
    line.first == 0 or @spans[line.first - 1].line != @spans[line.first].line
  }

  var lines = List<Line>()
  for index, span in @spans {
    invariant tile(lines, index)
    invariant lines.sum(line => line.size) == index
    invariant every done in 0..index {
      any line in lines { line.has(done) }
    }

    invariant every line in lines {
      every at in line.first..line.end() { @spans[at].line == @spans[line.first].line }
    }

    invariant every line in lines {
      line.first == 0 or @spans[line.first - 1].line != @spans[line.first].line
    }

    if index > 0 and @spans[index - 1].line == span.line {
      lines[lines.size - 1].size += 1
    } else {
      lines.push(Line { first: index, size: 1 })
    }
  }

  lines
}
