#!/usr/bin/env python3
"""Runs the built program, $PROGRAM, with the real standard library. git applies the patch, Go has to
build and run the result, and patch has to undo it."""
from harness import Module

MAIN = """package main

import (
\t"fmt"

\t"example.com/demo/shapes"
)

func main() { fmt.Println(shapes.Unit.Area()) }
"""

# This file has a space in its name, a byte-order mark, CR LF and no newline at its end.
ODD_PATH = "shapes/a square.go"
ODD_FILE = (
    "\ufeffpackage shapes\r\n\r\ntype Square int\r\n\r\n"
    "func (s Square) Area() int { return int(s * s) } // Unit\r\n\r\nconst %s Square = 3"
)

module = Module("module", {"main.go": MAIN, ODD_PATH: ODD_FILE % "Unit"}, path="example.com/demo")
patch = module.plan("main.go:9:34", "Größe").stdout
assert module.read(ODD_PATH) == ODD_FILE % "Unit"

module.run("git", "init", "-q", ".")
module.apply(patch, ["git", "apply", "--whitespace=nowarn"])
assert module.read(ODD_PATH) == ODD_FILE % "Größe"
assert module.go("run", ".").stdout == "9\n"

module.apply(patch, ["patch", "-s", "--binary", "-R", "-p1"])
assert module.read(ODD_PATH) == ODD_FILE % "Unit"
