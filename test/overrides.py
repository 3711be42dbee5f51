#!/usr/bin/env python3
"""Has the built program, $PROGRAM, rename a method that overrides an embedded one in only some
builds. It has to refuse, or else give a program that prints what it did, in each build."""
from harness import Module

OVERRIDDEN = """package main

type base struct{}
type file struct{ base }

func (base) sync() { println("sync") }
func (base) wipe() { println("wipe") }
func main()        { file{}.sync() }
"""

for folder, header, options, settings in [
    ("tag", "//go:build !purego\n\npackage main", ["-tags=purego"], {}),
    ("cgo", 'package main\n\nimport "C"', [], {"CGO_ENABLED": "0"}),
]:
    files = {"main.go": OVERRIDDEN, "fast.go": header + '\n\nfunc (file) sync() { println("fast") }\n'}
    module = Module(folder, files, go_version="1.25")
    module.expect_refused("fast.go:5:13", "wipe", reason="would clash with method wipe")
    module.rename("fast.go:5:13", "flush")
    assert module.go("run", ".").stderr == "fast\n"
    assert module.go("run", *options, ".", **settings).stderr == "sync\n"
