#!/bin/sh
# Runs each of README.md's examples in a project of its own, as a new user would. It has to print
# the comments that follow its calls of Console.print.

set -eu

package=$(pwd)
project=$(mktemp -d)
trap 'rm -rf "$project"' EXIT
cd "$project"

head -n 1 "$package/package.stet" > package.stet
stet add "$package" local/rekey

count=$(grep -c '^```stet$' "$package/README.md")
for wanted in $(seq "$count"); do
  awk -v wanted="$wanted" '
    /^```/ { is_inside = $0 == "```stet" && ++seen == wanted; next }
    is_inside
  ' "$package/README.md" > example.stet

  sed -n 's|.*Console\.print(.*)  // ||p' example.stet > expected.txt
  stet run example.stet > printed.txt
  diff expected.txt printed.txt || { echo "FAILED: example $wanted"; exit 1; }
done

echo "$count examples print what they say"
