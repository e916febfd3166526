// Reads the files that are judged.

import io
import system
import ./answer { Answer }
import ./document { Document }
import ./legacy
import ./quoting
import ./rules { Rules }
import ./runaway { is_runaway }

// A mark would be part of the first token, so no ordinary output could pass.
pub data MarkedAnswer { path: Text }

pub MarkedAnswer is Shown {
  fn text(self) -> LogLine {
    "{@path}: this answer starts with a byte-order mark, so save it without one"
  }
}

// The place and the token are as a message shows them.
pub data MisfitAnswer { path: Text, place: Text, token: Text }

pub MisfitAnswer is Shown {
  fn text(self) -> LogLine {
    "{@path}: {system.unquoted_line(@place)}: {system.unquoted_line(@token)} does not fit its column"
  }
}

pub fn read_answer(path: Path, rules: Rules) -> Answer {
  claim if succeeds {
    not result.document.has_byte_order_mark() and result.fits_its_columns()
  }

  answer = Answer(Document(io.read(path)), rules)
  if answer.document.has_byte_order_mark() { fail MarkedAnswer { path: path.display() } }
  if answer.first_misfit() is some(at) {
    token = quoting.quoted(answer.token(at))
    fail MisfitAnswer { path: path.display(), place: answer.document.place(at), token }
  }

  answer
}

// Reads an output, or standard input if there's no path. A runaway may be larger than memory, so
// it's only read until the rest could change neither its verdict nor the token that's blamed.
pub fn read_output(path: Path?, answer: Answer) -> Document {
  claim never uses files except [files.read]
  claim before io.reader_or_stdin(opened) { identical(opened, path) }

  // It's all of the file, unless the file and the part that was read both have too many tokens.
  claim if succeeds {
    any io.reader_or_stdin returned input {
      every contents: List<u8> {
        if io.holds(input.name, contents) {
          result.bytes == contents
            or (result.bytes.is_prefix_of(contents)
              and result.token_count() > answer.token_count() + 1_000_000
              and legacy.token_count(contents) >= result.token_count())
        }
      }
    }
  }

  var input = io.reader_or_stdin(path), bytes = List<u8>(), count = 0
  spec name = input.name
  while not is_runaway(count, answer) and input.fill(1) > 0 {
    invariant input.name == name and input.end == system.no_limit
    invariant input.position() == bytes.size and count == legacy.token_count(bytes)
    invariant every contents: List<u8> {
      if io.holds(name, contents) { bytes.is_prefix_of(contents) }
    }

    from = bytes.size
    bytes.extend(input.buffered())
    input.skip(input.buffered().size)
    count += legacy.count_starts(bytes, from)
  }

  prove every contents: List<u8> {
    if bytes.is_prefix_of(contents) { count <= legacy.token_count(contents) }
  } by {
    legacy.more_text_loses_no_token(contents, bytes.size)
  }

  Document(bytes)
}
