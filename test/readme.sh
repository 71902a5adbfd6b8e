#!/usr/bin/env bash
# Runs README.md's first meeting on the built server, and compares what it prints with what's shown.
# It runs in an empty folder, with the program's path in PROGRAM and a free port in PORT.
set -e
readme="$(dirname "$0")/../README.md"
block() { sed -n "/^\`\`\`$1\$/,/^\`\`\`\$/p" "$readme" | sed '1d; $d'; }

block bash | sed "/^stet build/d; s/9000/$PORT/; s|tmp/main|\"\$PROGRAM\"|" > meeting.sh
block text > shown.txt
test -s shown.txt
TMPDIR=$PWD timeout 60 bash meeting.sh > printed.txt
diff shown.txt printed.txt
