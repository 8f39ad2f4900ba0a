#!/bin/sh
# Tries the built program, $PROGRAM, on real files. It runs in an empty folder.
set -eu

# Runs the program, saves what it prints in report and errors, and checks its exit code.
expect_exit() {
  expected_code=$1
  shift
  code=0
  "$PROGRAM" "$@" > report 2> errors || code=$?
  if [ "$code" != "$expected_code" ]; then
    echo "$*: expected exit code $expected_code, but got $code: $(cat errors)"
    exit 1
  fi
}

head -c 1000003 /dev/urandom > in
expect_exit 0 in out
cmp in out

# Another name for the source is refused, and so is anything but a regular file.
ln in hard-link
ln -s in soft-link
mkfifo pipe
for name in hard-link soft-link pipe /dev/null; do expect_exit 2 in "$name"; done
expect_exit 2 pipe out

# A file whose size hides its contents isn't copied as an empty one.
if [ -e /proc/version ]; then expect_exit 2 /proc/version out; fi
cmp in out

# The report isn't printed over the copy.
code=0
"$PROGRAM" in /dev/stdout > out 2> errors || code=$?
[ "$code" = 2 ]

# A map has to be a regular file of its own, and refusing one creates nothing.
ln out hard-copy
ln -s absent to-absent
for name in hard-link soft-link hard-copy pipe /dev/null /dev/stdout; do
  expect_exit 2 in out --map "$name"
done
expect_exit 2 in absent --map to-absent
echo "length 1000003" > map
code=0
"$PROGRAM" in absent --map map >> map 2> errors || code=$?
[ "$code" = 2 ]
[ "$(cat map)" = "length 1000003" ]
[ ! -e absent ]

# An image that's given as the map isn't read whole.
truncate -s 1T image
expect_exit 2 in absent --map image
grep -q "line 1" errors
rm image

# A link is followed, to a new file or to an open one.
ln -s new to-new
expect_exit 0 in to-new
cmp in new
ln -s /dev/fd/7 to-open
expect_exit 0 in to-open 7> out
cmp in out

# Zeros take no room in the copy, even at its end, and an old file's bytes don't show through.
disk_kib() { du -k "$1" | cut -f1; }
{ head -c 8M /dev/zero; printf x; head -c 8M /dev/zero; } > mostly-empty
expect_exit 0 mostly-empty out
cmp mostly-empty out
[ "$(disk_kib out)" -lt 1024 ]

# A failed write stops a reader that only finds zeros, and so never has to wait for the writer.
head -c 100K /dev/urandom > endless
truncate -s 1T endless
code=0
(trap '' XFSZ; ulimit -f 1; exec timeout 10 "$PROGRAM" endless out) 2> errors || code=$?
rm endless
[ "$code" = 3 ]
