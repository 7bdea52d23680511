#!/bin/sh
# Checks that a link's times are its own, though its target was written last, and are noted as such.
. "$(dirname "$0")/helpers.sh"

mkdir linked
: > linked/run.log
ln -s run.log linked/latest.log
sleep 2.1
echo a > linked/out
sleep 0.2
echo b >> linked/latest.log
note="Note: latest.log is a symbolic link. These are the link's own times"
expect_exit 0 "$PROGRAM" before linked modified:latest.log modified:out
expect_text out "$note"
expect_exit 0 "$PROGRAM" show linked --from modified:latest.log
expect_text out "$note"

# FOLDER gets no such note, even if it's named by a link.
ln -s linked current
expect_exit 1 "$PROGRAM" before current changed:. changed:.
expect_no_text out 'Note:'
expect_exit 0 "$PROGRAM" show current --to changed:.
expect_no_text out 'Note:'
