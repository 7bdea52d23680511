#!/bin/sh
# Checks that `show` lists each file once, with the system's own times, and follows no link.
. "$(dirname "$0")/helpers.sh"

mkdir -p job/logs elsewhere
touch -d '2020-02-03 04:05:06.123456789 UTC' job/logs/run.log
touch elsewhere/secret
ln -s ../elsewhere job/out
ln job/logs/run.log job/same.log

expect_exit 0 "$PROGRAM" show job
expect_text out '2020-02-03 04:05:06.123456789  modified'
expect_text out 'out (symbolic link)'
expect_no_text out secret
expect_text out 'logs/run.log is also same.log'
[ "$(grep -c '2020-02-03 .* modified .*\.log' out)" = 1 ]

# The system's own account of a birth time, in the report's format.
birth_of() { TZ=UTC stat -c %w "$1" | cut -c 1-29; }

if has_births; then
  expect_text out "$(birth_of job/logs/run.log)  born"

  # Only `stat` can tell when these were born. Their names mustn't be taken for options.
  mkdir ./-odd
  mkfifo ./-odd/-
  ln -s nowhere "./-odd/$(printf 'a\377')"
  expect_exit 0 "$PROGRAM" show -- -odd
  [ "$(grep -c 'born.* - (pipe)' out)" = 1 ]
  [ "$(grep -c 'born.*xff. (symbolic link)' out)" = 1 ]
fi

expect_exit 2 "$PROGRAM" show missing
expect_text err 'no such file or folder'
