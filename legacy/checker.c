#include "checker.h"

#include <math.h>
#include <stdlib.h>
#include <string.h>

// Not isspace, which depends on the locale and could split a Korean character in two.
static bool is_space(char c) { return c == ' ' || (c >= '\t' && c <= '\r'); }

Splitter splitter_new(const char *text, size_t size) {
  return (Splitter){.text = text, .size = size, .at = 0, .line = 1};
}

bool splitter_next(Splitter *splitter, Token *token) {
  while (splitter->at < splitter->size && is_space(splitter->text[splitter->at])) {
    if (splitter->text[splitter->at] == '\n') splitter->line++;
    splitter->at++;
  }
  if (splitter->at == splitter->size) return false;

  token->start = splitter->at;
  token->line = splitter->line;
  while (splitter->at < splitter->size && !is_space(splitter->text[splitter->at])) splitter->at++;
  token->end = splitter->at;
  return true;
}

// Returns true if the whole token is something that strtod reads.
static bool read_float(const char *token, size_t size, double *value) {
  char *string = malloc(size + 1), *end;
  if (!string) abort();
  memcpy(string, token, size);
  string[size] = '\0';
  *value = strtod(string, &end);
  bool is_whole = end == string + size;
  free(string);
  return is_whole;
}

static bool tokens_match(const char *expected, size_t expected_size, const char *output,
                         size_t output_size, double absolute, double relative) {
  double want, got;
  if (!read_float(expected, expected_size, &want) || !read_float(output, output_size, &got)) {
    return expected_size == output_size && memcmp(expected, output, output_size) == 0;
  }

  // Both of the known bugs are here. A double keeps only about 16 digits of an integer, and NaN is
  // never greater than anything, so it's never too far off.
  double error = fabs(got - want);
  return !(error > absolute && error > relative * fabs(want));
}

bool checker_accepts(Splitter expected, Splitter output, double absolute, double relative, size_t *index) {
  for (*index = 0;; ++*index) {
    Token want, got;
    bool has_want = splitter_next(&expected, &want), has_got = splitter_next(&output, &got);
    if (!has_want || !has_got) return has_want == has_got;
    if (!tokens_match(expected.text + want.start, want.end - want.start, output.text + got.start,
                      got.end - got.start, absolute, relative)) {
      return false;
    }
  }
}
