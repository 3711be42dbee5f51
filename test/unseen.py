#!/usr/bin/env python3
"""Gives the built program, $PROGRAM, renames whose harm is in another build, in left-out code or
behind C's types. Each has to be refused, or else give a program that prints what it did, in each
build."""
import os
import pathlib
import subprocess

OVERRIDDEN = """package main

type base struct{}
type file struct{ base }

func (base) sync() { println("sync") }
func (base) wipe() { println("wipe") }
func main()        { file{}.sync() }
"""

MARSHALER = {
    "w/w.go": 'package w\n\nvar Count int = "many"\n',
    "a/a.go": """package a

type T struct{}

func (T) MarshalJSON() ([]byte, error) { return []byte("1"), nil }
func (T) Weight() int                  { return 1 }
func (T) String() string               { return "t" }
""",
    "main.go": """package main

import (
\t"encoding/json"
\t"m/a"
\t"m/w"
)

func main() {
\tb, _ := json.Marshal(a.T{})
\tprintln(string(b), w.Count)
}
""",
}

LIST = """package main

// struct p { int x; };
import "C"
import "sort"

type list C.int
type P C.struct_p

func (list) Len() int           { return 0 }
func (list) Less(i, j int) bool { return false }
func (list) Swap(i, j int)      {}
func (l list) Weight() int      { return int(l + 1) }

type point struct{ y int }

func show(p point, q *P) { println(p.y, int(q.x)) }

func main() {
\tvar l list = 0
\tsort.Sort(l)
\tshow(point{l.Weight()}, &P{})
}
"""

os.environ.update(GOCACHE=os.path.abspath("cache"), GOFLAGS="-buildvcs=false")
os.environ["GOROOT"] = subprocess.check_output(["go", "env", "GOROOT"], text=True).strip()


def enter(folder, files):
    os.mkdir(folder)
    os.chdir(folder)
    for path, text in {"go.mod": "module m\n\ngo 1.25\n", **files}.items():
        pathlib.Path(path).parent.mkdir(exist_ok=True)
        pathlib.Path(path).write_text(text)


def expect_refused(arguments, reason):
    result = subprocess.run([os.environ["PROGRAM"], *arguments.split()], capture_output=True, text=True)
    assert (result.returncode, result.stdout) == (1, "") and reason in result.stderr, (arguments, result)


def rename(arguments):
    result = subprocess.run([os.environ["PROGRAM"], *arguments.split()], capture_output=True, check=True)
    subprocess.run(["patch", "-s", "-p1"], input=result.stdout, check=True)


def output(*options, **settings):
    command = ["go", "run", *options, "."]
    return subprocess.run(command, env=os.environ | settings, capture_output=True, text=True, check=True).stderr


for folder, header, options, settings in [
    ("tag", "//go:build !purego\n\npackage main", ["-tags=purego"], {}),
    ("cgo", 'package main\n\nimport "C"', [], {"CGO_ENABLED": "0"}),
]:
    enter(folder, {"main.go": OVERRIDDEN, "fast.go": header + '\n\nfunc (file) sync() { println("fast") }\n'})
    expect_refused(". fast.go:5:13 wipe", "would clash with method wipe")
    rename(". fast.go:5:13 flush")
    assert (output(), output(*options, **settings)) == ("fast\n", "sync\n")
    os.chdir("..")

enter("left_out", MARSHALER)
expect_refused("--skip-broken . a/a.go:5:10 Encode", "implements json.Marshaler")
expect_refused("--skip-broken . a/a.go:7:10 Text", "implements fmt.Stringer")
rename("--skip-broken . a/a.go:6:10 Volume")
os.chdir("..")

enter("c_types", {"main.go": LIST})
expect_refused(". main.go:10:13 Size", "implements sort.Interface")
expect_refused(". main.go:17:11 C", "can't be called C")
rename(". main.go:13:15 Volume")
assert output() == "1 0\n"
