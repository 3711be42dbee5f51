#!/usr/bin/env python3
"""Only a file that --skip-broken leaves out imports the real encoding/json. The built program,
$PROGRAM, still has to keep the names of the methods that it and its imports ask for."""
from harness import Module

MARSHALER = {
    "w/w.go": 'package w\n\nvar Count int = "many"\n',
    "a/a.go": """package a

type T struct{}

func (T) MarshalJSON() ([]byte, error) { return []byte("1"), nil }
func (T) Weight() int                  { return 1 }
func (T) String() string               { return "t" }
""",
    "main.go": """package main

import (
\t"encoding/json"
\t"m/a"
\t"m/w"
)

func main() {
\tb, _ := json.Marshal(a.T{})
\tprintln(string(b), w.Count)
}
""",
}

module = Module("module", MARSHALER, path="m", go_version="1.25")
module.expect_refused("a/a.go:5:10", "Encode", "--skip-broken", reason="implements json.Marshaler")
module.expect_refused("a/a.go:7:10", "Text", "--skip-broken", reason="implements fmt.Stringer")
module.rename("a/a.go:6:10", "Volume", "--skip-broken")
