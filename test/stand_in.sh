#!/bin/sh
# A stand-in for `stat`, which is run between the two walks, plays a job that's still writing.
. "$(dirname "$0")/helpers.sh"

mkdir busy bin
touch busy/log busy/quiet busy/scratch
ln -s log busy/link
printf '#!/bin/sh\necho more >> busy/log; : > busy/new; rm busy/scratch\n' > bin/stat
chmod +x bin/stat
expect_exit 0 env PATH="$PWD/bin:$PATH" "$PROGRAM" show busy
expect_text out 'log  [changed during the scan]'
expect_text out 'log was seen again with size 5'
expect_text out 'new was found only by the second look'
expect_text out "scratch wasn't found by the second look"
expect_no_text out 'quiet  ['

# On ext4 a new file gets the inode number of one that was just removed, but it's another file.
# That holds even if the old one is gone before `stat` reaches it.
answer="$(command -v stat) \"\$@\""
changes='(cd reused; rm scratch && : > result && mv draft final)'
for steps in "$answer; $changes" "$changes; $answer"; do
  rm -rf reused
  mkdir reused
  touch reused/scratch reused/draft
  ln -s nowhere reused/link
  sleep 0.05
  printf '#!/bin/sh\n%s\n' "$steps" > bin/stat
  expect_exit 0 env PATH="$PWD/bin:$PATH" "$PROGRAM" show reused
  expect_no_text out 'scratch is also result'
  expect_no_text out 'draft is also final'
  if has_births; then
    expect_text out 'result was found only by the second look'
    expect_text out "scratch wasn't found by the second look"
    expect_no_text out 'draft has an unknown birth time'
  fi
done
