#!/usr/bin/env python3
"""Gives each kind of name an exported and a private spelling, with the built program, $PROGRAM. Go
encodes a value as JSON before and after, and the warning has to say what happened to its keys."""
import itertools
import os
import pathlib
import subprocess

DECLARATIONS = [
    "type T struct{ # int }; var Value T",
    "type T[P any] struct{ # P }; var Value T[int]",
    "var Value struct{ Inner struct{ # int } }",
    "type # int; var Value struct{ # }",
    "type # = int; var Value struct{ *# }",
    "var Value = func() any { type # int; return struct{ # }{} }()",
    "type # int; var Value struct{ Field # }",
    "var # int; var Value = #",
]
CASES = list(itertools.product(DECLARATIONS, ["old", "Old"], ["fresh", "Fresh", "Übrig", "数"]))


def write(path, text):
    pathlib.Path(path).parent.mkdir(parents=True, exist_ok=True)
    pathlib.Path(path).write_text(text, encoding="utf-8")


for folder in ["all", "one"]:
    write(f"{folder}/go.mod", "module demo\n\ngo 1.25\n")

imports, values, summaries = "", "", []
for n, (declaration, old, new) in enumerate(CASES):
    source = f"package p\n{declaration.replace('#', old)}\n"
    for folder in ["one", f"all/before{n}", f"all/after{n}"]:
        write(f"{folder}/p.go", source)

    position = f"p.go:2:{declaration.index('#') + 1}"
    result = subprocess.run([os.environ["PROGRAM"], "one", position, new], capture_output=True, check=True)
    subprocess.run(["patch", "-s", "-p1", "-d", f"all/after{n}"], input=result.stdout, check=True)
    summaries.append(result.stderr.decode())
    imports += f'import before{n} "demo/before{n}"\nimport after{n} "demo/after{n}"\n'
    values += f"{{before{n}.Value, after{n}.Value}},\n"

loop = f"for _, pair := range [][]any{{\n{values}}} {{ text, _ := json.Marshal(pair); println(string(text)) }}"
write("all/main.go", f'package main\nimport "encoding/json"\n{imports}func main() {{ {loop} }}\n')
env = {**os.environ, "GOCACHE": os.path.abspath("cache"), "GOFLAGS": "-buildvcs=false"}
run = subprocess.run(["go", "run", "."], cwd="all", env=env, capture_output=True, encoding="utf-8")
assert run.returncode == 0, run.stderr
for (declaration, old, new), summary, encoded in zip(CASES, summaries, run.stderr.splitlines(), strict=True):
    was_seen, is_seen = f'"{old}"' in encoded, f'"{new}"' in encoded
    expected = [is_seen and not was_seen, was_seen and not is_seen, was_seen and is_seen]
    counts = [summary.count(words) for words in ["will now see", "will no longer see", "by its old name"]]
    assert counts == expected, f"{declaration}\n{encoded}\n{summary}"
