#!/bin/sh
# Adds the package to a new project, as a user does, and checks what some programs print there. The
# other tests can't show that, since results and failures print and encode by their parts only until
# the package is installed.
#
# Each NAME.stet in installed/ that has a NAME.expected has to print just that. Each example in
# README.md has to print what the comments after its `Console.print` calls say.
#
# To run only some, name them from the package's top, as in `test/installed.sh printing readme_1`.
set -eu

package=$PWD
project=$(mktemp -d)
trap 'rm -rf "$project"' EXIT
cp "$package"/installed/* "$project"
cd "$project"

awk '/^```/ { file = /stet/ ? "readme_" ++examples ".stet" : ""; next } file { print > file }' \
  "$package/README.md"
for example in readme_*.stet; do
  sed -n 's|.*Console.print.*  // ||p' "$example" > "${example%.stet}.expected"
done

stet add "$package" local/levelmap

[ $# -gt 0 ] || set -- *.expected
for name in "$@"; do
  name=${name%.expected}
  echo "Running $name"
  stet run "$name.stet" > actual < /dev/null
  diff "$name.expected" actual
done
