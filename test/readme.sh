#!/bin/sh
# Runs each example in README.md from a project that has added the package, as a user would. A
# program has to print the text block that follows it, and an example with no main has to pass as a
# test.
set -eu

package=$PWD
work=$(mktemp -d)
trap 'rm -rf "$work"' EXIT

# Add just the library, since other scripts are writing to this folder.
mkdir "$work/converge" "$work/examples" "$work/user" "$work/user/tests"
cp -R converge.stet package.stet core "$work/converge"
rm "$work/converge/core"/*.tests

cd "$work/examples"
awk '
  /^```stet$/ { count += 1; file = count ".stet"; is_text_next = 1; next }
  /^```text$/ { if (is_text_next) file = count ".txt"; is_text_next = 0; next }
  /^```$/ { file = ""; next }
  file != "" { print > file }
' "$package/README.md"

cd "$work/user"
cp "$package/package.stet" .
stet add ../converge local/converge

for example in ../examples/*.stet; do
  if grep -q '^fn main' "$example"; then
    cp "$example" example.stet
    stet run example.stet > printed.txt
    diff "${example%.stet}.txt" printed.txt
  else
    cp "$example" tests/example.tests
    stet test tests/example.tests
  fi
done
