// What the tests of several modules share.

import random
import ./answer { Answer }
import ./document { Document }
import ./rules
import ./tolerance { Limit, Tolerance }

pub fn document_of(text: Str) -> Document { Document(copy text.bytes) }

// `rule_lines` is what the problem's rules.txt holds.
pub fn answer_of(text: Str, rule_lines: Str = "") -> Answer {
  Answer(document_of(text), rules.parse(rule_lines))
}

// The text of a file that has these lines of tokens.
pub fn written(lines: [List<Text>]) -> Text { lines.map(line => line.join(" ")).join("\n") }

pub fn tolerance_of(absolute: Str, relative: Str = "0") -> Tolerance {
  Tolerance { absolute: limit_of(absolute), relative: limit_of(relative) }
}

fn limit_of(text: Str) -> Limit {
  Limit.read(text) else panic("a test's tolerance is misspelled")
}

pub fn draw<T: Copy>(edit rng: random.Rng, choices: [T]) -> T { choices[rng.below(choices.size)] }
