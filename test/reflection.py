#!/usr/bin/env python3
"""Gives each kind of name an exported and a private spelling, with the built program, $PROGRAM. Go
encodes a value as JSON before and after, and the warning has to say what happened to its keys."""
import itertools

from harness import Module

DECLARATIONS = [
    "type T struct{ # int }; var Value T",
    "type T[P any] struct{ # P }; var Value T[int]",
    "var Value struct{ Inner struct{ # int } }",
    "type # int; var Value struct{ # }",
    "type # = int; var Value struct{ *# }",
    "var Value = func() any { type # int; return struct{ # }{} }()",
    "type # int; var Value struct{ Field # }",
    "var # int; var Value = #",
]
CASES = list(itertools.product(DECLARATIONS, ["old", "Old"], ["fresh", "Fresh", "Übrig", "数"]))

together = Module("all", go_version="1.25")
imports, values, summaries = "", "", []
for n, (declaration, old, new) in enumerate(CASES):
    source = f"package p\n{declaration.replace('#', old)}\n"
    alone = Module("one", {"p.go": source}, go_version="1.25")
    summaries.append(alone.rename(f"p.go:2:{declaration.index('#') + 1}", new).stderr)
    together.write({f"before{n}/p.go": source, f"after{n}/p.go": alone.read("p.go")})
    imports += f'import before{n} "demo/before{n}"\nimport after{n} "demo/after{n}"\n'
    values += f"{{before{n}.Value, after{n}.Value}},\n"

loop = f"for _, pair := range [][]any{{\n{values}}} {{ text, _ := json.Marshal(pair); println(string(text)) }}"
together.write({"main.go": f'package main\nimport "encoding/json"\n{imports}func main() {{ {loop} }}\n'})
run = together.go("run", ".")
for (declaration, old, new), summary, encoded in zip(CASES, summaries, run.stderr.splitlines(), strict=True):
    was_seen, is_seen = f'"{old}"' in encoded, f'"{new}"' in encoded
    expected = [is_seen and not was_seen, was_seen and not is_seen, was_seen and is_seen]
    counts = [summary.count(words) for words in ["will now see", "will no longer see", "by its old name"]]
    assert counts == expected, f"{declaration}\n{encoded}\n{summary}"
