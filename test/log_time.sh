#!/bin/sh
# Goes from a log's local time to what led up to it.
. "$(dirname "$0")/helpers.sh"

mkdir failed
echo a > failed/cause
logged=$(TZ=LOCAL-5:30 date '+%F %T,%3N%z')
sleep 1.1
echo b > failed/cleanup
expect_exit 0 "$PROGRAM" show failed --to "at:$logged" --last 1m
expect_text out '  cause'
expect_no_text out 'changed  cleanup'
expect_text out "Note: the log's clock"
expect_exit 0 "$PROGRAM" before failed "at:$logged" modified:cleanup
