#!/bin/sh
# Runs the built program, $PROGRAM, with the real standard library. Each patch is applied, and Go
# has to build and run the result. It starts in an empty folder.
set -eu
export GOCACHE="$PWD/cache" GOFLAGS=-buildvcs=false
GOROOT=$(go env GOROOT)
export GOROOT

mkdir -p "module/shapes"
cd module
printf 'module example.com/demo\n\ngo 1.22\n' > go.mod
cat > main.go <<'GO'
package main

import (
	"fmt"

	"example.com/demo/shapes"
)

func main() { fmt.Println(shapes.Unit.Area()) }
GO

# This file has a space in its name, a byte-order mark, CR LF and no newline at its end.
odd_file() {
  printf '\357\273\277package shapes\r\n\r\ntype Square int\r\n\r\n'
  printf 'func (s Square) Area() int { return int(s * s) } // Unit\r\n\r\nconst %s Square = 3' "$1"
}
odd_file Unit > "shapes/a square.go"

"$PROGRAM" . main.go:9:34 Größe > ../change.patch
odd_file Unit | cmp - "shapes/a square.go"
git init -q .
git apply --whitespace=nowarn ../change.patch
odd_file Größe | cmp - "shapes/a square.go"
test "$(go run .)" = 9
patch -s --binary -R -p1 < ../change.patch
odd_file Unit | cmp - "shapes/a square.go"
