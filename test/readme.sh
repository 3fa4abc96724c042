#!/bin/sh
# Checks that README.md's examples are the files in demo/, and that its report is the one that
# $PROGRAM prints. test/package.sh runs the library's example.
set -eu

project=$(cd "$(dirname "$0")/.." && pwd)

# Checks that the file's text is the whole of one of README.md's code blocks.
expect_shown() {
  fence='```'
  case $(sed "s/^${fence}stet/$fence/" "$project/README.md") in
    *"$(echo "$fence"; cat "$1"; echo "$fence")"*) ;;
    *) echo "README.md doesn't show $1 as it is:"; cat "$1"; exit 1 ;;
  esac
}

expect_shown "$project/demo/cell.layout"
expect_shown "$project/demo/picks.sequence"

"$PROGRAM" "$project/demo/cell.layout" "$project/demo/picks.sequence" > report || [ $? = 1 ]
expect_shown report

sed 's|^import ledger|import cell/ledger|' "$project/demo/library.stet" > library.stet
expect_shown library.stet
