#!/usr/bin/env python3
"""Runs the built program, $PROGRAM, on a module of 100,000 lines, in which one interface ties
together the methods of 10,000 types in 200 packages, without --docs and then with it. The last run
also has 200 broken packages to skip, and an example in another folder."""
from harness import Module

TYPE = """
type Shape{n} struct{{ side int }}

// Area implements [large.Shape.Area] for a [Shape{n}].
func (s Shape{n}) Area() int {{
\ttotal := 0
\tfor i := range s.side {{
\t\ttotal += i * s.side
\t}}
\treturn total
}}
"""

module = Module("module", path="large")
body = "".join(TYPE.format(n=n) for n in range(50))
example = "package shapes\n\nfunc ExampleShape0_Area() {}\n"
folders = [f"p{package}" for package in range(200)]

for options, old in [([], "Area() int"), (["--docs"], "Area"), (["--docs", "--skip-broken"], "Area")]:
    module.write({"shape.go": "package large\n\ntype Shape interface{ Area() int }\n"})
    for folder in folders:
        module.write({f"{folder}/shapes.go": "package shapes\n" + body, f"{folder}/shapes_test.go": example})

    is_broken = "--skip-broken" in options
    if is_broken:
        module.write({f"{folder}/wip/wip.go": "package wip\n\n// [large.Shape.Area]\nvar _ = missing\n" for folder in folders})
        module.write({"tour_test.go": 'package large\n\nimport _ "large/p0"\n\nfunc ExampleShape0_Area() {}\n'})

    result = module.rename("shape.go:3:23", "Size", *options)
    assert "10,001 identifiers in 201 files" in result.stderr, result.stderr[:200]
    assert ("20,000 words in comments" in result.stderr) == bool(options)
    assert result.stderr.count("is left out") == (200 if is_broken else 0) and "wip" not in result.stdout
    new = old.replace("Area", "Size")
    for folder in folders:
        assert module.read(f"{folder}/shapes.go") == "package shapes\n" + body.replace(old, new), folder
        assert module.read(f"{folder}/shapes_test.go") == example.replace(old, new), folder

assert "ExampleShape0_Size" in module.read("tour_test.go")
