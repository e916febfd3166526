// Whether two names of files or folders are spellings of one name.

import system
import unicode

// A Mac spells 민수 in five characters (NFD), and Windows in two (NFC).
spec fn is_same_name(a: Str, b: Str) -> Bool {
  is_utf8(a) and is_utf8(b) and unicode.nfc(a) == unicode.nfc(b)
}

pub spec fn are_different_names(names: [Text]) -> Bool {
  every at, name in names {
    every earlier in names[..at] { not is_same_name(earlier, name) }
  }
}

fn is_utf8(name: Str) -> Bool { system.raw_name_bytes(name).utf8() is not none }

// Returns the name in NFC.
pub fn name_spelled_twice(spellings: [Text]) -> Text? {
  claim if result is none { are_different_names(spellings) }

  var seen = Set<Text>()
  for at, spelling in spellings {
    invariant every done in spellings[..at] { not is_utf8(done) or seen.has(unicode.nfc(done)) }

    if not is_utf8(spelling) { continue }
    name = unicode.nfc(spelling)
    if seen.has(name) { return name }
    seen.add(name)
  }

  none
}
