#!/usr/bin/env python3
"""Generates packages that import each other, and breaks some of them and their tests. With
--skip-broken, the built program, $PROGRAM, has to leave out just what the go command can't build,
and follow a link in every other file."""
import random
import re

from harness import Module, changed_files

FAULTS = ["var _ = missing", "func f( {", 'import _ "lost/dep"', 'import "demo"', "func f() { x := 1 }"]
COUNT = 60

module = Module("module", {"unit.go": "package demo\nconst Unit = 1\n"})
rng = random.Random(1)
for n in range(COUNT):
    for file, suffix in [("a.go", ""), ("a_test.go", ""), ("b_test.go", "_test")]:
        other = f'import _ "demo/p{rng.randrange(COUNT)}"' if rng.random() < 0.5 else ""
        fault = rng.choice(FAULTS) if rng.random() < 0.15 else ""
        text = f'package p{n}{suffix}\n\n// See [demo.Unit].\nimport _ "demo"\n{other}\n{fault}\n'
        module.write({f"p{n}/{file}": text})


def builds(*command):
    return module.go(*command, check=False).code == 0


def built_files():
    files = set()
    for n in range(COUNT):
        if builds("build", f"./p{n}"):
            files.add(f"p{n}/a.go")
            if builds("list", "-test", "-export", f"./p{n}"):
                files |= {f"p{n}/a_test.go", f"p{n}/b_test.go"}
    return files


built = built_files()
left_out = {
    f"{'tests' if f'p{n}/a.go' in built else 'package'} in folder p{n}"
    for n in range(COUNT)
    if f"p{n}/a_test.go" not in built
}
assert {line.split()[0] for line in left_out} == {"tests", "package"} and len(left_out) < COUNT

result = module.plan("unit.go:2:7", "One", "--skip-broken", "--docs")
changed = changed_files(result.stdout)
assert changed == built | {"unit.go"}, sorted(changed ^ built)
warned = re.findall(r"(?m)^Check by hand: the (\w+ in folder \w+) ", result.stderr)
assert sorted(warned) == sorted(left_out), sorted(set(warned) ^ left_out)
