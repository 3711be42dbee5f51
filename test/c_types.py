#!/usr/bin/env python3
"""Gives the built program, $PROGRAM, renames in code whose types are declared as C's. Each has to be
refused, or else give a program that prints what it did."""
from harness import Module

LIST = """package main

// struct p { int x; };
import "C"
import "sort"

type list C.int
type P C.struct_p

func (list) Len() int           { return 0 }
func (list) Less(i, j int) bool { return false }
func (list) Swap(i, j int)      {}
func (l list) Weight() int      { return int(l + 1) }

type point struct{ y int }

func show(p point, q *P) { println(p.y, int(q.x)) }

func main() {
\tvar l list = 0
\tsort.Sort(l)
\tshow(point{l.Weight()}, &P{})
}
"""

module = Module("module", {"main.go": LIST}, go_version="1.25")
module.expect_refused("main.go:10:13", "Size", reason="implements sort.Interface")
module.expect_refused("main.go:17:11", "C", reason="can't be called C")
module.rename("main.go:13:15", "Volume")
assert module.go("run", ".").stderr == "1 0\n"
