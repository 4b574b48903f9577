#!/bin/sh
# Holds a short conversation with the built program, $PROGRAM. It runs in an empty folder.
set -eu

export HOME="$PWD"
unset XDG_DATA_HOME

expect_text() {
  grep -qE -- "$2" "$1" || { echo "expected '$2' in $1, but got: $(cat "$1")"; exit 1; }
}

printf 'paper lantern\nzorblat\nZOR-blat\n' | "$PROGRAM" > out
expect_text out 'table manners +\(exact\)'
expect_text out 'How does it sound'
expect_text out 'you +ZOR- +blat'
expect_text .local/share/vowels/notebook.json ZOR-blat

echo zorblat | "$PROGRAM" > out
expect_text out 'you +ZOR- +blat'

# XDG_DATA_HOME wins over HOME, and with neither there's no place for a notebook.
mkdir home data
echo '/say zorb ZORB' | HOME="$PWD/home" XDG_DATA_HOME="$PWD/data" "$PROGRAM" > out
expect_text data/vowels/notebook.json ZORB
[ -z "$(ls -A home)" ] || { echo "something was written under HOME"; exit 1; }

status=0
env -u HOME "$PROGRAM" < /dev/null 2> err || status=$?
[ "$status" = 2 ] || { echo "expected exit code 2, but got $status"; exit 1; }
expect_text err 'name a file with --notebook'
