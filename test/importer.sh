#!/bin/sh
# Adds the package to a new program, and proves and runs the README's example there. It has to print
# what the README shows.
set -eu
package=$(pwd)
folder=$(mktemp -d)
trap 'rm -rf "$folder"' EXIT
stet new "$folder/user" tool empty > /dev/null
cd "$folder/user"
stet add "$package" local/cowspace > /dev/null
rm -f src/main.tests
sed -n '/^```stet$/,/^```$/p' "$package/README.md" | grep -v '^```' > src/main.stet

# The program has no claims, so it mustn't be made to prove the package's.
stet prove --thorough > proved 2>&1 || { cat proved; exit 1; }
if grep '^Proved' proved; then exit 1; fi

stet run src/main.stet > seen
sed -n '/^```text$/,/^```$/p' "$package/README.md" | grep -v '^```' > shown
diff shown seen
