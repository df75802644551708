#!/bin/sh
# Runs README.md's first example, which has to print what README.md says that it does. Inside the
# package, it's imported without a scope.
set -e
mkdir -p tmp
awk '/^```/ { if (inside) exit; inside = 1; next } inside' README.md |
  sed 's|import local/readahead|import readahead|' > tmp/readme.stet
printed=$(stet run tmp/readme.stet)
rm tmp/readme.stet
grep -qF "It prints \`$printed\`." README.md
