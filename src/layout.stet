// What a problem says that the places in its answers hold.

import ./document { Document, Line }
import ./token { Kind }

// The kinds of the tokens on a line.
pub type Columns { kinds: List<Kind> } where kinds.size > 0

// Returns none if a name isn't a kind's, or there are no names.
pub fn Columns.from_names(names: [Str]) -> Columns? {
  if names.is_empty() { return none }
  var kinds = List<Kind>()
  for name in names { kinds.push(try Kind.from_name(name)) }

  Columns { kinds }
}

// The names with spaces between them, as in rules.txt.
pub fn Columns.names(self) -> Text { @kinds.map(kind => kind.name).join(" ") }

// The last kind covers the rest of the line.
pub fn Columns.kind(self, column: Size) -> Kind {
  claim some(result) == if column < @kinds.size { @kinds.get(column) } else { @kinds.last() }

  @kinds[min(column, @kinds.size - 1)]
}

// On the command line, the names have commas between them.
pub Columns is Shown {
  fn text(self) -> Text { @kinds.map(kind => kind.name).join(",") }
}

pub Columns is FromText {
  misfit = "must be real, integer, text or auto, or several of them with commas between"

  fn read(text: Str) -> Columns? { Columns.from_names(text.split(',').list()) }
}

// Each head is for one line at the top of an answer, and `columns` is for all the lines below them.
pub data Layout { heads: List<Columns> = [], columns: Columns? = none }

// How many of an answer's lines are heads.
pub fn Layout.head_count(self, lines: [Line]) -> Size { min(@heads.size, lines.size) }

// The kind of a column below the heads.
pub fn Layout.column_kind(self, column: Size) -> Kind {
  if @columns is some(columns) { columns.kind(column) } else { :auto }
}

// Rows are the lines that aren't blank, counted from 0.
pub fn Layout.kind_at(self, row: Size, column: Size) -> Kind {
  if @heads.get(row) is some(head) { head.kind(column) } else { @column_kind(column) }
}

// The kind of each of the answer's tokens.
pub fn Layout.kinds(self, answer: Document) -> List<Kind> {
  claim result.size == answer.token_count()
  claim every row, line in answer.lines() {
    every column in 0..line.size { result[line.first + column] == @kind_at(row, column) }
  }

  var kinds = List<Kind>()
  lines = answer.lines()
  for row, line in lines {
    invariant kinds.size == if row == 0 { 0 } else { lines[row - 1].end() }
    invariant every done, earlier in lines[..row] {
      earlier.end() <= kinds.size and every column in 0..earlier.size {
        kinds[earlier.first + column] == @kind_at(done, column)
      }
    }

    spec before = kinds
    for column in 0..line.size {
      invariant kinds.size == line.first + column and before.is_prefix_of(kinds)

      kinds.push(@kind_at(row, column))
    }
  }

  kinds
}

pub spec fn Layout.gives(self, kinds: [Kind], answer: Document) -> Bool {
  @kinds(answer) returns _ and kinds == @kinds(answer)
}
