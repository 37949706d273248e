#!/bin/sh
# Tests the output and exit codes of the built program, $PROGRAM. It runs in an empty folder.
set -eu

# Runs a command, saves what it prints in the files out and err, and checks its exit code.
expect_exit() {
  expected_code=$1
  shift
  code=0
  "$@" > out 2> err || code=$?
  if [ "$code" != "$expected_code" ]; then
    echo "$*: expected exit code $expected_code, but got $code: $(cat err)"
    exit 1
  fi
}

expect_text() {
  grep -qF -- "$2" "$1" || { echo "expected '$2' in $1, but got: $(cat "$1")"; exit 1; }
}

mkdir archives
printf 'From a Mon Mar  1 10:00:00 2004\nSubject: Hello\n\nText.\n' > archives/list.mbox
expect_exit 0 "$PROGRAM" archives results
expect_text results/threads.txt '| Text.'

ln -s list.mbox archives/link
mkfifo archives/pipe
expect_exit 1 "$PROGRAM" archives results
expect_text out '1 message in 1 thread, 0 duplicates merged, 2 skipped.'
expect_text results/report.txt "pipe: it's a link or a special file"

# A folder's name means what the system says, and not what a shell or its spelling would suggest.
mkdir -p '~/inner'
cp archives/list.mbox '~'
ln -s '~/inner' inner
for folder in '~' inner/..; do
  expect_exit 0 "$PROGRAM" "$folder" results
  expect_text results/report.txt 'is list.mbox, message 1'
done

expect_exit 2 "$PROGRAM" missing results
expect_exit 2 "$PROGRAM" archives/list.mbox results

ln -s archives shortcut
expect_exit 2 "$PROGRAM" archives shortcut/results
expect_text err 'inside the other'

mkdir -p blocked/threads.txt
expect_exit 3 "$PROGRAM" archives blocked

# A site that's a link is refused wherever it leads, and so is a pipe. Nothing at all is written.
for target in ../archives ../results missing ''; do
  rm -rf linked
  mkdir linked
  if [ -n "$target" ]; then ln -s "$target" linked/site; else mkfifo linked/site; fi
  expect_exit 2 "$PROGRAM" archives linked --site
  expect_text err linked/site
  test "$(ls -A linked)" = site
done

mkdir -p unsaved/site/index.html
expect_exit 3 "$PROGRAM" archives unsaved --site
expect_text err index.html
test ! -s out

touch file
expect_exit 3 "$PROGRAM" archives file --site

# OUT itself may be a link.
ln -s results elsewhere
expect_exit 1 "$PROGRAM" archives elsewhere --site
expect_text results/site/index.html year-2004.html

expect_exit 0 "$PROGRAM" --help
expect_text out usage
