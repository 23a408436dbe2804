#!/bin/sh
# Starts real runs of the restart example together. Some reach the save from another folder, through
# a link.
set -eu

work=$(mktemp -d)
trap 'rm -rf "$work"' EXIT
stet build demo/restart.stet --dev -o "$work/restart"
cd "$work"
mkdir old new

# Starts ten runs in each of two folders, and expects the readers from this one on.
expect_twenty() {
  for _ in $(seq 10); do
    (cd "$1" && ../restart || echo failed) &
    (cd "$2" && ../restart || echo failed) &
  done | sort > printed

  for reader in $(seq "$3" $(($3 + 19))); do
    echo "reader $reader has $((reader - 1)) unread"
  done | sort | diff - printed
}

expect_twenty old old 1
ln -s ../old/marks.save new/marks.save
expect_twenty old new 21
test "$(cd old && ../restart)" = "reader 41 has 40 unread"
