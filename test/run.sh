#!/bin/sh
# Tests the output and exit codes of the built program, $PROGRAM. It runs in an empty folder.
set -eu

# Runs a command, saves what it prints in the files out and err, and checks its exit code.
expect_exit() {
  expected_code=$1
  shift
  code=0
  "$@" > out 2> err || code=$?
  if [ "$code" != "$expected_code" ]; then
    echo "$*: expected exit code $expected_code, but got $code: $(cat err)"
    exit 1
  fi
}

expect_text() {
  grep -qF -- "$2" "$1" || { echo "expected '$2' in $1, but got: $(cat "$1")"; exit 1; }
}

expect_no_text() {
  if grep -F -- "$2" "$1"; then echo "didn't expect '$2' in $1"; exit 1; fi
}

mkdir -p job/logs elsewhere
touch -d '2020-02-03 04:05:06.123456789 UTC' job/logs/run.log
touch elsewhere/secret
ln -s ../elsewhere job/out
ln job/logs/run.log job/same.log

expect_exit 0 "$PROGRAM" show job
expect_text out '2020-02-03 04:05:06.123456789  modified'
expect_text out 'out (symbolic link)'
expect_no_text out secret
expect_text out 'logs/run.log is also same.log'
[ "$(grep -c '2020-02-03 .* modified .*\.log' out)" = 1 ]

# The system's own account of a birth time, in the report's format.
birth_of() { TZ=UTC stat -c %w "$1" | cut -c 1-29; }

if [ "$(birth_of job)" != - ]; then
  expect_text out "$(birth_of job/logs/run.log)  born"

  # Only `stat` can tell when these were born. Their names mustn't be taken for options.
  mkdir ./-odd
  mkfifo ./-odd/-
  ln -s nowhere "./-odd/$(printf 'a\377')"
  expect_exit 0 "$PROGRAM" show -- -odd
  [ "$(grep -c 'born.* - (pipe)' out)" = 1 ]
  [ "$(grep -c 'born.*xff. (symbolic link)' out)" = 1 ]
fi

# Ordinary work is never called altered, and setting a time is.
mkdir plain
echo a > plain/written
sleep 0.05
echo b >> plain/written
cp plain/written plain/copied
chmod 600 plain/written
mv plain/copied plain/renamed
ln plain/renamed plain/linked
expect_exit 0 "$PROGRAM" show plain
expect_no_text out altered

touch -d '+1 day' plain/ahead
cp -p job/logs/run.log plain/preserved
expect_exit 0 "$PROGRAM" show plain
expect_text out 'ahead  [altered: modified after its last recorded change]'
if [ "$(birth_of job)" != - ]; then
  expect_text out 'preserved  [altered: modified before it was born]'
  expect_text out 'a copy that preserved times'
fi

# Questions. The pause is long enough for a disk that stores whole seconds.
mkdir order
echo a > order/first
sleep 2.1
echo b > "order/$(printf 'second \377')"
second=$(printf 'modified:second \377')
expect_exit 0 "$PROGRAM" before order modified:first "$second"
expect_exit 1 "$PROGRAM" before order "$second" modified:./first
expect_exit 3 "$PROGRAM" before order modified:first changed:first
expect_exit 3 "$PROGRAM" before plain modified:written modified:ahead
expect_text out 'At face value, the first event came before'

# A link's times are its own, though its target was written last.
mkdir linked
: > linked/run.log
ln -s run.log linked/latest.log
sleep 2.1
echo a > linked/out
sleep 0.2
echo b >> linked/latest.log
note="Note: latest.log is a symbolic link. These are the link's own times"
expect_exit 0 "$PROGRAM" before linked modified:latest.log modified:out
expect_text out "$note"
expect_exit 0 "$PROGRAM" show linked --from modified:latest.log
expect_text out "$note"

# FOLDER gets no such note, even if it's named by a link.
ln -s linked current
expect_exit 1 "$PROGRAM" before current changed:. changed:.
expect_no_text out 'Note:'
expect_exit 0 "$PROGRAM" show current --to changed:.
expect_no_text out 'Note:'

# From a log's local time to what led up to it.
mkdir failed
echo a > failed/cause
logged=$(TZ=LOCAL-5:30 date '+%F %T,%3N%z')
sleep 1.1
echo b > failed/cleanup
expect_exit 0 "$PROGRAM" show failed --to "at:$logged" --last 1m
expect_text out '  cause'
expect_no_text out 'changed  cleanup'
expect_text out "Note: the log's clock"
expect_exit 0 "$PROGRAM" before failed "at:$logged" modified:cleanup

# A stand-in for `stat`, which is run between the two walks, plays a job that's still writing.
mkdir busy bin
touch busy/log busy/quiet busy/scratch
ln -s log busy/link
printf '#!/bin/sh\necho more >> busy/log; : > busy/new; rm busy/scratch\n' > bin/stat
chmod +x bin/stat
expect_exit 0 env PATH="$PWD/bin:$PATH" "$PROGRAM" show busy
expect_text out 'log  [changed during the scan]'
expect_text out 'log was seen again with size 5'
expect_text out 'new was found only by the second look'
expect_text out "scratch wasn't found by the second look"
expect_no_text out 'quiet  ['

# On ext4 a new file gets the inode number of one that was just removed, but it's another file.
# That holds even if the old one is gone before `stat` reaches it.
answer="$(command -v stat) \"\$@\""
changes='(cd reused; rm scratch && : > result && mv draft final)'
for steps in "$answer; $changes" "$changes; $answer"; do
  rm -rf reused
  mkdir reused
  touch reused/scratch reused/draft
  ln -s nowhere reused/link
  sleep 0.05
  printf '#!/bin/sh\n%s\n' "$steps" > bin/stat
  expect_exit 0 env PATH="$PWD/bin:$PATH" "$PROGRAM" show reused
  expect_no_text out 'scratch is also result'
  expect_no_text out 'draft is also final'
  if [ "$(birth_of job)" != - ]; then
    expect_text out 'result was found only by the second look'
    expect_text out "scratch wasn't found by the second look"
    expect_no_text out 'draft has an unknown birth time'
  fi
done

expect_exit 2 "$PROGRAM" show missing
expect_text err 'no such file or folder'
