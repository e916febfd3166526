// The club's older output checker. Past verdicts are worked out by running it again, so its
// comparison has to stay as it is, bugs included.
#ifndef CHECKER_H
#define CHECKER_H

#include <stdbool.h>
#include <stddef.h>

typedef struct {
  const char *text;
  size_t size, at, line;
} Splitter;

// The bytes from start up to end, on a line that's counted from 1.
typedef struct {
  size_t start, end, line;
} Token;

Splitter splitter_new(const char *text, size_t size);

// Finds the next run of bytes that aren't white space. Returns false at the end of the text.
bool splitter_next(Splitter *splitter, Token *token);

// Returns true if the output is accepted. Otherwise sets *index to the first token that's wrong,
// missing or extra, counted from 0.
bool checker_accepts(Splitter expected, Splitter output, double absolute, double relative, size_t *index);

#endif
