#!/usr/bin/env python3
"""Gives each method and field of a tricky program each of the other names. Whenever the built
program, $PROGRAM, prints a patch, the patched program has to print what the original did."""
import os
import pathlib
import re
import subprocess

SOURCE = """package main

import "sort"

type Runner interface{ run() string }
type Stopper interface{ stop() string }

type Engine struct{}

func (Engine) run() string  { return "Engine run" }
func (Engine) idle() string { return "Engine idle" }

type Car struct{ Engine }

func (Car) stop() string { return "Car stop" }
func (Car) honk() string { return "Car honk" }

type Cart struct {
\tEngine
\tload string
}

type Box[T any] struct{}

func (Box[T]) stop() (zero T) { return }

type Backward struct{ sort.IntSlice }

func (b Backward) Less(i, j int) bool { return b.IntSlice[i] > b.IntSlice[j] }

func main() {
\tfor i, value := range []any{Engine{}, Car{}, Cart{}, Box[string]{}, Box[int]{}} {
\t\tif runner, ok := value.(Runner); ok {
\t\t\tprintln(i, runner.run())
\t\t}
\t\tif stopper, ok := value.(Stopper); ok {
\t\t\tprintln(i, "stops", stopper.stop())
\t\t}
\t}
\tprintln(Car{}.idle(), Cart{}.load)
\tnumbers := []int{1, 2}
\tsort.Sort(Backward{numbers})
\tprintln(numbers[0])
}
"""

os.environ["GOCACHE"] = os.path.abspath("cache")
os.environ["GOROOT"] = subprocess.check_output(["go", "env", "GOROOT"], text=True).strip()
os.mkdir("module")
os.chdir("module")
pathlib.Path("go.mod").write_text("module demo\n\ngo 1.22\n")
main = pathlib.Path("main.go")


def output():
    return subprocess.run(["go", "run", "main.go"], capture_output=True, check=True).stderr


main.write_text(SOURCE)
expected = output()
accepted = set()
for number, line in enumerate(SOURCE.splitlines(), 1):
    member = re.match(r"func \([^)]*\) (\w+)|\t(\w+) string", line)
    if not member:
        continue

    old = member[member.lastindex]
    position = f"main.go:{number}:{member.start(member.lastindex) + 1}"
    for new in ["run", "stop", "idle", "fresh"]:
        main.write_text(SOURCE)
        result = subprocess.run([os.environ["PROGRAM"], ".", position, new], capture_output=True)
        assert main.read_text() == SOURCE, f"{position} {new}: the file was changed"
        if result.returncode == 0:
            subprocess.run(["patch", "-s", "-p1"], input=result.stdout, check=True)
            assert output() == expected, f"{position} {new}: the program's output changed"
            accepted.add((old, new))
        else:
            assert (result.returncode, result.stdout) == (1, b""), f"{position} {new}: {result}"

# Refusing everything would pass the checks above.
safe = {(old, "fresh") for old in ["run", "idle", "stop", "honk", "load"]} | {("load", "stop"), ("load", "idle")}
assert accepted == safe, accepted ^ safe
