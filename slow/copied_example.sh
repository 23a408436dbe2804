#!/bin/sh
# Copies the restart example into a program that grants the package nothing. Run it from the
# project's folder. `stet add` takes about two minutes.
set -eu

package=$PWD
work=$(mktemp -d)
trap 'rm -rf "$work"' EXIT
cd "$work"
mkdir src

cp "$package/package.stet" .
sed 's|^import tinysets|import acme/tinysets|' "$package/demo/restart.stet" > src/main.stet
stet add "$package" acme/tinysets
stet build src/main.stet --dev -o restart
test "$(./restart)" = "reader 1 has 0 unread"
