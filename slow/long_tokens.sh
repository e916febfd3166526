#!/bin/sh
# Tries every case of test/long_tokens.py on the built program, $PROGRAM. Run it in an empty folder.
exec python3 "$(dirname "$0")/../test/long_tokens.py" --all
