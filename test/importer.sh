#!/bin/sh
# Checks what only another package can show, since the tests here may compare private fields anyway.
set -e
library=$PWD
importer=$(mktemp -d)
trap 'rm -rf "$importer"' EXIT
cd "$importer"
stet new . tool empty
stet add "$library" local/census

cat > src/main.stet <<'END'
import local/census { Heap }

fn main() {
  var heap = Heap.new(1024)
  mark = heap.mark()
  block = heap.allocate(1, 0)
  Console.print("{mark == heap.mark()} {block == heap.allocate(1, 0)}")
}
END

stet check src/main.stet
