#!/bin/sh
# Tests the output and exit codes of the built program, $PROGRAM. It runs in an empty folder.
set -eu

# Runs a command, saves what it prints in the files out and err, and checks its exit code.
expect_exit() {
  expected_code=$1
  shift
  code=0
  "$@" > out 2> err || code=$?
  if [ "$code" != "$expected_code" ]; then
    echo "$*: expected exit code $expected_code, but got $code: $(cat out err)"
    exit 1
  fi
}

expect_text() {
  grep -qF -- "$2" "$1" || { echo "expected '$2' in $1, but got: $(cat "$1")"; exit 1; }
}

echo 1.0 > answer
echo 1.1 > output
expect_exit 0 "$PROGRAM" check answer output --absolute 0.1
expect_text out accepted

echo nan | expect_exit 1 "$PROGRAM" check answer - --absolute 0.1
expect_text out 'not a finite number'

expect_exit 2 "$PROGRAM" check answer missing
expect_text err 'no such file or folder'

# In CP949, as an old archive may name a folder, these two bytes are 민.
member=$(printf '\271\316')
mkdir -p contest/problems/A "contest/submissions/$member/A/1"
echo 'absolute 0.1' > contest/problems/A/rules.txt
cp answer contest/problems/A/1.ans
cp output "contest/submissions/$member/A/1/1.out"
expect_exit 0 "$PROGRAM" rejudge contest
expect_text out '\xb9\xce/A/1: rejected -> accepted'

# A link to another attempt is one more submission.
ln -s 1 "contest/submissions/$member/A/latest"
expect_exit 0 "$PROGRAM" rejudge contest
expect_text out 'Verdicts that would change: 2 of 2'
expect_text out '\xb9\xce/A/latest: rejected -> accepted'
rm "contest/submissions/$member/A/latest"

# An output can't be a link to the answer.
ln -sf ../../../../problems/A/1.ans "contest/submissions/$member/A/1/1.out"
expect_exit 2 "$PROGRAM" rejudge contest
expect_text err denied
rm "contest/submissions/$member/A/1/1.out"

# Tests in a linked folder can't be left out of a report.
mkdir -p linked/problems/A linked/submissions/ann/A/1 elsewhere
: > linked/problems/A/rules.txt
echo 1 | tee linked/problems/A/1.ans > linked/submissions/ann/A/1/1.out
echo 2 > elsewhere/2.ans
ln -s ../../../elsewhere linked/problems/A/extra
expect_exit 2 "$PROGRAM" rejudge linked
expect_text err '"linked/problems/A/extra": this link'
test ! -s out

expect_exit 0 "$PROGRAM" borderline --absolute 0.1 answer new/samples
expect_exit 0 "$PROGRAM" check answer new/samples/at-lower-limit.out --absolute 0.1
expect_exit 1 "$PROGRAM" check answer new/samples/past-lower-limit.out --absolute 0.1

# No command has done its job if what it prints is lost, whatever the verdict was.
to_full_disk() { "$PROGRAM" "$@" > /dev/full; }

if [ -c /dev/full ]; then
  for command in 'check answer answer' 'check answer output' 'rejudge contest' 'borderline answer more'; do
    expect_exit 2 to_full_disk $command
    expect_text err 'the disk is full'
  done
fi
