#!/bin/sh
# Checks that ordinary work is never called altered, and that setting a time is.
. "$(dirname "$0")/helpers.sh"

mkdir plain
echo a > plain/written
sleep 0.05
echo b >> plain/written
cp plain/written plain/copied
chmod 600 plain/written
mv plain/copied plain/renamed
ln plain/renamed plain/linked
expect_exit 0 "$PROGRAM" show plain
expect_no_text out altered

touch -d '+1 day' plain/ahead
touch -d '2020-02-03 04:05:06.123456789 UTC' original
cp -p original plain/preserved
expect_exit 0 "$PROGRAM" show plain
expect_text out 'ahead  [altered: modified after its last recorded change]'
if has_births; then
  expect_text out 'preserved  [altered: modified before it was born]'
  expect_text out 'a copy that preserved times'
fi

expect_exit 3 "$PROGRAM" before plain modified:written modified:ahead
expect_text out 'At face value, the first event came before'
