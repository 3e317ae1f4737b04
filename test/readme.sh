#!/bin/sh
# Runs README.md's commands as they're shown, and checks what its two programs print.
set -eu

# The commands make their empty folder inside this one.
TMPDIR=$(mktemp -d)
export TMPDIR
trap 'rm -rf "$TMPDIR"' EXIT

blocks() { sed -n "/^\`\`\`$1\$/,/^\`\`\`\$/p" README.md | grep -v '^```'; }

blocks sh > "$TMPDIR/commands"
sh -eu "$TMPDIR/commands" > "$TMPDIR/output"

printf 'kept through 2028-12-31\nfreed the receipt\n' > "$TMPDIR/expected"
blocks text | diff "$TMPDIR/expected" -
grep -x -A 1 'kept through .*' "$TMPDIR/output" | diff "$TMPDIR/expected" -

# The saving program's first start lists the audit, and its second lists both cases.
test "$(sed -n 's/^obj-.* is the //p' "$TMPDIR/output" | tr '\n' ' ')" = "audit audit appeal "
