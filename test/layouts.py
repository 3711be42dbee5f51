#!/usr/bin/env python3
"""The program chooses files and groups them into packages without the go command. This lays out a
package in each of many ways, with a use of one constant in every file. The built program, $PROGRAM,
has to rename it in just the files that `go list` names."""
import itertools
import os
import pathlib
import re
import subprocess

PACKAGES = ["p", "p_test", "main"]

# Each has one declaration of `local` in any build.
DECLARERS = [
    {"a.go": "{package}"},
    {"a.go": '{package}\nimport "C"', "b.go": "//go:build !cgo\n\n{package}"},
    {"a.go": "//go:build cgo\n\n{package}", "b.go": "// +build !cgo\n\n{package}"},
    {"a_windows.go": "{package}", "b.go": "//go:build !windows\n\n{package}"},
]

EXTRAS = [None, "go.mod", "go.mod/notes.txt", "_old.go", ".old.go", "testdata/x.go", "_attic/x.go", "x_plan9.go", "plan9.go"]
BUILDS = [{"CGO_ENABLED": "1"}, {"CGO_ENABLED": "0"}, {"GOOS": "windows"}, {"GOOS": "plan9"}]


def write(path, start, rest=""):
    path.parent.mkdir(parents=True, exist_ok=True)
    path.write_text(f'{start}\nimport "demo"\nvar _ = demo.Unit\n{rest}\n')


os.mkdir("module")
os.chdir("module")
pathlib.Path("go.mod").write_text("module demo\n\ngo 1.22\n")
pathlib.Path("unit.go").write_text("package demo\nconst Unit = 1\n")
for number, (name, declarers, extra) in enumerate(itertools.product(PACKAGES, DECLARERS, EXTRAS)):
    folder, package = pathlib.Path(f"p{number}"), f"package {name}"
    for file, start in declarers.items():
        write(folder / file, start.format(package=package), "var local int")
    write(folder / "inside_test.go", package, "var _ = local")
    write(folder / "outside_test.go", f"{package}_test", "var local int")
    if extra:
        write(folder / extra, package)

listed = set()
template = "".join("{{range .%sFiles}}{{$.Dir}}/{{.}}\n{{end}}" % kind for kind in ["Go", "Cgo", "TestGo", "XTestGo"])
for build in BUILDS:
    env = {**os.environ, "GOCACHE": os.path.abspath("../cache"), "GOARCH": "amd64", "GOFLAGS": "-buildvcs=false", **build}
    paths = subprocess.check_output(["go", "list", "-f", template, "./..."], env=env, text=True)
    listed |= {os.path.relpath(path) for path in paths.splitlines() if path}

patch = subprocess.check_output([os.environ["PROGRAM"], ".", "unit.go:2:7", "One"], text=True)
changed = set(re.findall(r"(?m)^--- a/(.*)", patch))
assert changed == listed, sorted(changed ^ listed)
