#!/bin/sh
# Uses the package from a project of its own, where `stet check` mustn't warn of the package's code.
set -e

package=$PWD
scratch=$(mktemp -d)
trap 'rm -r "$scratch"' EXIT
cd "$scratch"

stet new . tool empty
stet add "$package" scope/multiqueue
echo '  may use tasks' >> package.stet

check_quietly() {
  stet check > report.txt 2>&1 || { cat report.txt; exit 1; }
  stet check -v >> report.txt 2>&1
  if grep -e 'unproved guards* in `scope/multiqueue`' -e '^deps/.*: warning: ' report.txt; then
    exit 1
  fi
}

# Checks README.md's example of this number, and what it prints.
try_example() {
  awk -v wanted="$1" '/^```$/ && seen == wanted { exit } seen == wanted { print } /^```stet$/ { seen++ }' \
    "$package/README.md" > src/main.stet
  check_quietly
  test "$(stet run)" = "$2"
}

try_example 1 "1000 jobs done"
try_example 2 "3 reached; 7 by [1, 2]
2 reached; 3"

sed 's|^import multiqueue|import scope/multiqueue|' "$package/test/every_call.stet" > src/main.stet
check_quietly
