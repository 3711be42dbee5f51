#!/usr/bin/env python3
"""Renames each exported name of a documented module with the built program, $PROGRAM, and --docs.
`go test` has to run the same examples and pass, and `go doc` has to see the same links."""
import re

from harness import Module

FILES = {
    "go.mod": "module example.com/demo\n\ngo 1.22\n",
    "Motto": "Keep it.",
    "demo.go": """// Package demo has a [Store], a [*Box], [Open] and a [Motto].
// See [Box.Len], [demo.Store.Len] and [example.com/demo.Sized].
package demo

import _ "embed"

// Motto is read from a file.
//
//go:embed Motto
var Motto string

// A Store counts.
type Store struct {
\tCount int // Count is never negative.
}

// Len makes it [Sized].
func (s Store) Len() int { return s.Count }

type Sized interface{ Len() int }

type Box struct{ Store }

// Open returns a [Box].
func Open() Box { return Box{Store{Count: 2}} }
""",
    "demo_test.go": """package demo_test

import (
\t"fmt"

\t"example.com/demo"
)
""",
}

EXAMPLE = """
// Example{0} prints a line.
func Example{0}() {{
\tfmt.Println("[demo.Store.Len] [demo.Open]", demo.Open().Len(), demo.Motto)
\t// Output: [demo.Store.Len] [demo.Open] 2 Keep it.
}}
"""
SUBJECTS = ["", "_more", "Open", "Open_twice", "Motto", "Store", "Store_Count", "Box_Len_empty", "Sized_Len"]
FILES["demo_test.go"] += "".join(map(EXAMPLE.format, SUBJECTS))
FILES["tour/tour_test.go"] = FILES["demo_test.go"].replace("demo_test", "tour")  # the same, in another folder

module = Module("module")


def write_files(newline):
    module.write({path: text.replace("\n", newline) for path, text in FILES.items()})


def rename(old, new, *options):
    lines = FILES["demo.go"].splitlines()
    number = next(n for n, line in enumerate(lines) if old in line.split("//")[0])
    module.rename(f"demo.go:{number + 1}:{lines[number].index(old) + 1}", new, *options)


def observe():
    """The examples that pass, and the package's comment, in which only a broken link keeps its brackets."""
    tests = module.go("test", "-v", "./...").stdout
    comment = module.go("doc").stdout.split("\n\n")[1]
    return " ".join(re.findall(r"--- PASS: (\w+)", tests) + comment.split())


write_files("\n")
before = observe()
assert before.count("Example") == 2 * len(SUBJECTS), before
assert re.findall(r"\[.*?\]", before) == ["[Box.Len]"], before  # go doc doesn't find a promoted method.
for count, old in enumerate(["Motto", "Store", "Count", "Len", "Sized", "Box", "Open"]):
    write_files("\r\n" if count % 2 else "\n")
    rename(old, "Größe", "--docs")
    after = observe()
    assert after == before.replace(old, "Größe"), (old, after)

# Without the option, an example's old name stops the tests.
write_files("\n")
rename("Open", "Start")
assert "unknown identifier" in module.go("test", check=False).stderr

# An example itself can get a name just if go test accepts that.
for new in ["Example_open", "ExampleStringer_String", "ExampleStart", "ExampleStringer_Len"]:
    write_files("\n")
    tests = FILES["demo_test.go"]
    number = tests.splitlines().index("func ExampleOpen() {") + 1
    code = module.plan(f"demo_test.go:{number}:6", new, "--docs", check=False).code
    module.write({"demo_test.go": tests.replace("ExampleOpen(", f"{new}(")})
    assert code == module.go("test", check=False).code, new
