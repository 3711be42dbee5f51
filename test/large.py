#!/usr/bin/env python3
"""Runs the built program, $PROGRAM, on a module of 100,000 lines, in which one interface ties
together the methods of 10,000 types in 200 packages, without --docs and then with it. The last run
also has 200 broken packages to skip, and an example in another folder."""
import os
import pathlib
import subprocess

TYPE = """
type Shape{n} struct{{ side int }}

// Area implements [large.Shape.Area] for a [Shape{n}].
func (s Shape{n}) Area() int {{
\ttotal := 0
\tfor i := range s.side {{
\t\ttotal += i * s.side
\t}}
\treturn total
}}
"""

pathlib.Path("go.mod").write_text("module large\n\ngo 1.22\n")
body = "".join(TYPE.format(n=n) for n in range(50))
example = "package shapes\n\nfunc ExampleShape0_Area() {}\n"
files = [pathlib.Path(f"p{package}/shapes.go") for package in range(200)]
tour = pathlib.Path("tour_test.go")

for options, old in [([], "Area() int"), (["--docs"], "Area"), (["--docs", "--skip-broken"], "Area")]:
    pathlib.Path("shape.go").write_text("package large\n\ntype Shape interface{ Area() int }\n")
    for file in files:
        file.parent.mkdir(exist_ok=True)
        file.write_text("package shapes\n" + body)
        file.with_name("shapes_test.go").write_text(example)

    is_broken = "--skip-broken" in options
    if is_broken:
        for file in files:
            file.with_name("wip").mkdir()
            (file.with_name("wip") / "wip.go").write_text("package wip\n\n// [large.Shape.Area]\nvar _ = missing\n")
        tour.write_text('package large\n\nimport _ "large/p0"\n\nfunc ExampleShape0_Area() {}\n')

    command = [os.environ["PROGRAM"], *options, ".", "shape.go:3:23", "Size"]
    result = subprocess.run(command, capture_output=True, check=True)
    assert b"10,001 identifiers in 201 files" in result.stderr, result.stderr[:200]
    assert (b"20,000 words in comments" in result.stderr) == bool(options)
    assert result.stderr.count(b"is left out") == (200 if is_broken else 0) and b"wip" not in result.stdout
    subprocess.run(["patch", "-s", "-p1"], input=result.stdout, check=True)
    new = old.replace("Area", "Size")
    for file in files:
        assert file.read_text() == "package shapes\n" + body.replace(old, new), file
        assert file.with_name("shapes_test.go").read_text() == example.replace(old, new), file

assert "ExampleShape0_Size" in tour.read_text()
