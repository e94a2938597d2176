#!/bin/sh
# The proofs are about one assembly. A copy of it would run each job a second time, so a program
# that makes one mustn't compile.
set -eu

mkdir -p tmp
trap 'rm -f tmp/misuse.stet' EXIT

cat > tmp/misuse.stet <<'END'
import layup { Board }

fn main() {
  var board = Board.new("trunk")
  board.add_wire("horn", ["trunk"], :left)
  layup.assemble(board, _ => () => Console.print("tape"), (edit assembly) => {
    var twin = copy assembly
    twin.lay("horn")
    assembly.lay("horn")
  })
}
END

if report=$(stet check tmp/misuse.stet 2>&1); then
  echo "a program that copies an assembly was accepted"
  exit 1
fi

echo "$report"
echo "$report" | grep -q 'layup.Assembly` is a `unique` type'
