#!/bin/sh
# Runs each of README.md's examples, which has to print what its "Prints" comments say.
set -e
rm -rf tmp/readme
mkdir -p tmp/readme
awk '/^```stet/ { file = "tmp/readme/example_" ++count ".stet"; next }
  /^```/ { file = "" }
  file { sub("import grid/dispatch", "import dispatch"); print > file }' README.md

for example in tmp/readme/*.stet; do
  sed -n 's|.*// Prints "\(.*\)"\.$|\1|p' "$example" > tmp/readme/expected.txt
  stet run "$example" > tmp/readme/printed.txt
  diff tmp/readme/expected.txt tmp/readme/printed.txt
done
