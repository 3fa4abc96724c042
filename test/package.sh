#!/bin/sh
# Uses the library as an integrator would, from a project of their own. It runs in an empty folder.
set -eu

library=$(cd "$(dirname "$0")/.." && pwd)
stet new app tool empty
cd app
stet add "$library" cell/ledger

cat > src/main.stet <<'END'
import cell/ledger { Ledger }

fn main() { Console.print("{Ledger.new(500).limit}") }
END

stet run src/main.stet > printed
echo 500 | diff - printed
