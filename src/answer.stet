// An expected answer, with its problem's rules. Whatever judges, explains or samples takes one of
// these, so it can't be given the kinds of another answer, or of other rules.

import ./document { Document, Line }
import ./rules { Rules }
import ./token { Criteria, Kind, Mismatch }

pub type Answer {
  pub readonly document: Document,
  pub readonly rules: Rules,

  // The kind of each token. They're kept so that a large answer isn't gone through again for each
  // short output.
  pub readonly kinds: List<Kind>,
}
  claim @rules.layout.gives(@kinds, @document)

pub fn Answer.new(take document: Document, take rules: Rules) -> Answer {
  claim result.document == old document and result.rules == old rules

  kinds = rules.layout.kinds(document)
  Answer { document, rules, kinds }
}

pub fn Answer.token_count(self) -> Size { @document.token_count() }

pub fn Answer.token(self, index: Size) -> [u8] { @document.token(index) }

pub fn Answer.lines(self) -> List<Line> { @document.lines() }

// What the token at `index` is matched by.
pub fn Answer.criteria(self, index: Size) -> Criteria { @rules.criteria(@kinds[index]) }

// Whether an output's token matches the one at `index`.
pub spec fn Answer.is_matched(self, index: Size, output: [u8]) -> Bool {
  token.is_match(@token(index), output, @rules.criteria(@kinds[index]))
}

// Returns why an output's token doesn't match the one at `index`, or none if it does.
pub fn Answer.mismatch(self, index: Size, output: [u8]) -> Mismatch? {
  token.mismatch(@token(index), output, @criteria(index))
}

pub spec fn Answer.fits_its_columns(self) -> Bool {
  every at, kind in @kinds { kind.may_hold(@token(at)) }
}

// The index of the first token that doesn't fit its column.
pub fn Answer.first_misfit(self) -> Size? {
  claim (result is none) == @fits_its_columns()
  claim if result is some(at) { not @kinds[at].may_hold(@token(at)) }

  for at, kind in @kinds {
    if not kind.admits(@token(at)) { return at }
  }

  none
}

// Whether this is `strict` with case ignored.
pub spec fn Answer.is_caseless_form_of(self, strict: Answer) -> Bool {
  @document == strict.document and @rules == Rules { ..strict.rules, ignores_case: true }
}
