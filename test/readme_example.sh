#!/bin/sh
# Runs the example in README.md, and checks that it prints what that says. Inside this project, the
# package is imported without its scope.
set -eu

cd "$(dirname "$0")/.."
mkdir -p tmp
work=$(mktemp -d tmp/readme_XXXXXX)
trap 'rm -rf "$work"' EXIT

sed -n '/^```stet$/,/^```$/p' README.md | sed '/^```/d; s|acme/tinysets|tinysets|' > "$work/main.stet"
printed=$(stet run "$work/main.stet")
grep -qF "That prints \`$printed\`." README.md
