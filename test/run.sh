#!/bin/sh
# Holds a short conversation with the built program, $PROGRAM. It runs in an empty folder.
set -eu

export HOME="$PWD"
unset XDG_DATA_HOME

expect_text() {
  grep -qE -- "$2" "$1" || { echo "expected '$2' in $1, but got: $(cat "$1")"; exit 1; }
}

printf 'paper lantern\nzorblat\nZOR-blat\n' | "$PROGRAM" > out
expect_text out 'table manners +\(exact\)'
expect_text out 'How does it sound'
expect_text out 'you +ZOR- +blat'
expect_text .local/share/vowels/notebook.json ZOR-blat

echo zorblat | "$PROGRAM" > out
expect_text out 'you +ZOR- +blat'
