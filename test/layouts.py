#!/usr/bin/env python3
"""The program chooses files and groups them into packages without the go command. This lays out a
package in each of many ways, with a use of one constant in every file. The built program, $PROGRAM,
has to rename it in just the files that `go list` names."""
import itertools
import os

from harness import Module, changed_files

PACKAGES = ["p", "p_test", "main"]

# Each has one declaration of `local` in any build.
DECLARERS = [
    {"a.go": "{package}"},
    {"a.go": '{package}\nimport "C"', "b.go": "//go:build !cgo\n\n{package}"},
    {"a.go": "//go:build cgo\n\n{package}", "b.go": "// +build !cgo\n\n{package}"},
    {"a_windows.go": "{package}", "b.go": "//go:build !windows\n\n{package}"},
]

EXTRAS = [None, "go.mod", "go.mod/notes.txt", "_old.go", ".old.go", "testdata/x.go", "_attic/x.go", "x_plan9.go", "plan9.go"]
BUILDS = [{"CGO_ENABLED": "1"}, {"CGO_ENABLED": "0"}, {"GOOS": "windows"}, {"GOOS": "plan9"}]

module = Module("module", {"unit.go": "package demo\nconst Unit = 1\n"})


def add_user(path, start, rest=""):
    module.write({path: f'{start}\nimport "demo"\nvar _ = demo.Unit\n{rest}\n'})


for number, (name, declarers, extra) in enumerate(itertools.product(PACKAGES, DECLARERS, EXTRAS)):
    folder, package = f"p{number}", f"package {name}"
    for file, start in declarers.items():
        add_user(f"{folder}/{file}", start.format(package=package), "var local int")
    add_user(f"{folder}/inside_test.go", package, "var _ = local")
    add_user(f"{folder}/outside_test.go", f"{package}_test", "var local int")
    if extra:
        add_user(f"{folder}/{extra}", package)

listed = set()
template = "".join("{{range .%sFiles}}{{$.Dir}}/{{.}}\n{{end}}" % kind for kind in ["Go", "Cgo", "TestGo", "XTestGo"])
for build in BUILDS:
    paths = module.go("list", "-f", template, "./...", GOARCH="amd64", **build).stdout
    listed |= {os.path.relpath(path, module.folder) for path in paths.splitlines() if path}

changed = changed_files(module.plan("unit.go:2:7", "One").stdout)
assert changed == listed, sorted(changed ^ listed)
