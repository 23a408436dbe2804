#!/bin/sh
# Copies the restart example into a program that grants the package nothing, and starts real
# processes together. Some reach the save from another folder, through a link.
set -eu

package=$PWD
work=$(mktemp -d)
trap 'rm -rf "$work"' EXIT
cd "$work"
mkdir -p app/src old new

cp "$package/package.stet" app/
sed 's|^import tinysets|import acme/tinysets|' "$package/demo/restart.stet" > app/src/main.stet
(cd app && stet add "$package" acme/tinysets && stet build src/main.stet --dev -o "$work/restart")

# Starts ten runs in each of two folders, and expects the readers from this one on.
expect_twenty() {
  for _ in $(seq 10); do
    (cd "$1" && ../restart || echo failed) &
    (cd "$2" && ../restart || echo failed) &
  done | sort > printed

  for reader in $(seq "$3" $(($3 + 19))); do
    echo "reader $reader has $((reader - 1)) unread"
  done | sort | diff - printed
}

expect_twenty old old 1
ln -s ../old/marks.save new/marks.save
expect_twenty old new 21
test "$(cd old && ../restart)" = "reader 41 has 40 unread"
