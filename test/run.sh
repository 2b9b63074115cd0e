#!/bin/sh
# Tests the output and exit codes of the built program, $PROGRAM. It runs in an empty folder.
set -eu

# Runs a command, saves what it prints in the files out and err, and checks its exit code.
expect_exit() {
  expected_code=$1
  shift
  code=0
  "$@" > out 2> err || code=$?
  if [ "$code" != "$expected_code" ]; then
    echo "$*: expected exit code $expected_code, but got $code: $(cat err)"
    exit 1
  fi
}

expect_text() {
  grep -qF -- "$2" "$1" || { echo "expected '$2' in $1, but got: $(cat "$1")"; exit 1; }
}

umask 027
mkdir -p drive/north/2026 drive/south/2026
touch drive/north/2026/ann.pdf drive/north/2026/bo.pdf drive/south/2026/cy.pdf
expect_exit 0 "$PROGRAM" drive
expect_text out 'Surveyed 8 entries. The policy has 1 rule.'
expect_text out 'folders 0750, files 0640'

# Every store has loose files in closed folders, but one file has another name in an open folder.
for store in a b c d e; do
  mkdir -p "alike/$store"
  touch "alike/$store/cv-$store.pdf"
done
chmod 644 alike/*/*.pdf
expect_exit 0 "$PROGRAM" alike
mkdir -m 755 open
ln alike/c/cv-c.pdf open/cv.pdf
expect_exit 1 "$PROGRAM" alike
expect_text out '0 reachable, 0 open to anyone, 1 perhaps reachable, 0 loose'
expect_text out '  c/cv-c.pdf'

expect_exit 2 "$PROGRAM" missing
expect_text err 'no such file or folder'

expect_exit 0 "$PROGRAM" --help
expect_text out usage
