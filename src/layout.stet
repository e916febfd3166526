// What a problem says that the places in its answers hold.

import ./document { Document }
import ./token { Kind }

// The kinds of the tokens on a line.
pub type Columns { kinds: List<Kind> } where kinds.size > 0

// Returns none if a name isn't a kind's, or there are no names.
pub fn Columns.from_names(names: [Str]) -> Columns? {
  if names.is_empty() { return none }
  var kinds = List<Kind>()
  for name in names { kinds.push(try Kind.from_name(name)) }

  Columns { kinds }
}

// The names with spaces between them, as in rules.txt.
pub fn Columns.names(self) -> Text { @kinds.map(kind => kind.name).join(" ") }

// The last kind covers the rest of the line.
pub fn Columns.kind(self, column: Size) -> Kind {
  claim some(result) == if column < @kinds.size { @kinds.get(column) } else { @kinds.last() }

  @kinds[min(column, @kinds.size - 1)]
}

// On the command line, the names have commas between them.
pub Columns is Shown {
  fn text(self) -> Text { @kinds.map(kind => kind.name).join(",") }
}

pub Columns is FromText {
  misfit = "must be real, integer, text or auto, or several of them with commas between"

  fn read(text: Str) -> Columns? { Columns.from_names(text.split(',').list()) }
}

pub data Layout { columns: Columns? = none }

pub fn Layout.column_kind(self, column: Size) -> Kind {
  if @columns is some(columns) { columns.kind(column) } else { :auto }
}

// The kind of each of the answer's tokens.
pub fn Layout.kinds(self, answer: Document) -> List<Kind> {
  claim result.size == answer.token_count()
  claim every line in answer.lines() {
    every column in 0..line.size { result[line.first + column] == @column_kind(column) }
  }

  var kinds = List<Kind>()
  for line in answer.lines() {
    for column in 0..line.size { kinds.push(@column_kind(column)) }
  }

  kinds
}
