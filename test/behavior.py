#!/usr/bin/env python3
"""Gives each method and field of a tricky program each of the other names. Whenever the built
program, $PROGRAM, prints a patch, the patched program has to print what the original did."""
import re

from harness import Module

SOURCE = """package main

import "sort"

type Runner interface{ run() string }
type Stopper interface{ stop() string }

type Engine struct{}

func (Engine) run() string  { return "Engine run" }
func (Engine) idle() string { return "Engine idle" }

type Car struct{ Engine }

func (Car) stop() string { return "Car stop" }
func (Car) honk() string { return "Car honk" }

type Cart struct {
\tEngine
\tload string
}

type Box[T any] struct{}

func (Box[T]) stop() (zero T) { return }

type Backward struct{ sort.IntSlice }

func (b Backward) Less(i, j int) bool { return b.IntSlice[i] > b.IntSlice[j] }

func main() {
\tfor i, value := range []any{Engine{}, Car{}, Cart{}, Box[string]{}, Box[int]{}} {
\t\tif runner, ok := value.(Runner); ok {
\t\t\tprintln(i, runner.run())
\t\t}
\t\tif stopper, ok := value.(Stopper); ok {
\t\t\tprintln(i, "stops", stopper.stop())
\t\t}
\t}
\tprintln(Car{}.idle(), Cart{}.load)
\tnumbers := []int{1, 2}
\tsort.Sort(Backward{numbers})
\tprintln(numbers[0])
}
"""

module = Module("module", {"main.go": SOURCE})
expected = module.go("run", "main.go").stderr
accepted = set()
for number, line in enumerate(SOURCE.splitlines(), 1):
    member = re.match(r"func \([^)]*\) (\w+)|\t(\w+) string", line)
    if not member:
        continue

    old = member[member.lastindex]
    position = f"main.go:{number}:{member.start(member.lastindex) + 1}"
    for new in ["run", "stop", "idle", "fresh"]:
        module.write({"main.go": SOURCE})
        result = module.plan(position, new, check=False)
        assert module.read("main.go") == SOURCE, f"{position} {new}: the file was changed"
        if result.code == 0:
            module.apply(result.stdout)
            assert module.go("run", "main.go").stderr == expected, f"{position} {new}: the program's output changed"
            accepted.add((old, new))
        else:
            assert (result.code, result.stdout) == (1, ""), f"{position} {new}: {result}"

# Refusing everything would pass the checks above.
safe = {(old, "fresh") for old in ["run", "idle", "stop", "honk", "load"]} | {("load", "stop"), ("load", "idle")}
assert accepted == safe, accepted ^ safe
