#!/usr/bin/env python3
"""Runs the built program, $PROGRAM, on a module of 100,000 lines, in which one interface ties
together the methods of 10,000 types in 200 packages."""
import os
import pathlib
import subprocess

TYPE = """
type Shape{n} struct{{ side int }}

func (s Shape{n}) Area() int {{
\ttotal := 0
\tfor i := range s.side {{
\t\ttotal += i * s.side
\t}}
\treturn total
}}
"""

pathlib.Path("go.mod").write_text("module large\n\ngo 1.22\n")
pathlib.Path("shape.go").write_text("package large\n\ntype Shape interface{ Area() int }\n")
body = "".join(TYPE.format(n=n) for n in range(50))
files = [pathlib.Path(f"p{package}/shapes.go") for package in range(200)]
for file in files:
    file.parent.mkdir()
    file.write_text("package shapes\n" + body)

result = subprocess.run([os.environ["PROGRAM"], ".", "shape.go:3:23", "Size"], capture_output=True, check=True)
assert b"10,001 identifiers in 201 files" in result.stderr, result.stderr[:200]
subprocess.run(["patch", "-s", "-p1"], input=result.stdout, check=True)
for file in files:
    assert file.read_text() == "package shapes\n" + body.replace("Area", "Size"), file
