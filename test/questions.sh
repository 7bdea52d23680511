#!/bin/sh
# Checks the exit codes of `before` for a yes, a no and a tie.
. "$(dirname "$0")/helpers.sh"

mkdir order
echo a > order/first
sleep 2.1  # This is long enough for a disk that stores whole seconds.
echo b > "order/$(printf 'second \377')"
second=$(printf 'modified:second \377')
expect_exit 0 "$PROGRAM" before order modified:first "$second"
expect_exit 1 "$PROGRAM" before order "$second" modified:./first
expect_exit 3 "$PROGRAM" before order modified:first changed:first
