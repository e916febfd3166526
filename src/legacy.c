// The C side of legacy.stet, which passes each call on to the club's module.
// files: legacy
// cc: -Ilegacy legacy/checker.c -lm
#include <stdlib.h>
#include "checker.h"
#include "stet.h"

static Splitter splitter_of(Bytes text) { return splitter_new((const char *)text.data, text.size); }

static SpanList legacy_split(Bytes text) {
  SpanList spans = {0};
  Splitter splitter = splitter_of(text);
  for (Token token; splitter_next(&splitter, &token);) {
    stet_push(&spans, (Span){.start = token.start, .end = token.end, .line = token.line});
  }
  return spans;
}

static IntOrNone legacy_first_difference(Bytes expected, Bytes output, Text absolute, Text relative) {
  size_t index;
  bool is_accepted = checker_accepts(splitter_of(expected), splitter_of(output),
                                     strtod(absolute.data, NULL), strtod(relative.data, NULL), &index);
  return (IntOrNone){.is_some = !is_accepted, .value = index};
}
