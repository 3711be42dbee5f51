#!/usr/bin/env python3
"""cgo adds code to a package, which the type checker never sees. This offers each word of that code
to the built program, $PROGRAM, as a variable's new name. Go has to build the package with all of
the names that were accepted."""
import os
import pathlib
import re
import subprocess

SOURCE = """package demo

// #include <stdlib.h>
// typedef struct { int count; double share; _Bool done; } totals;
import "C"

func Use() {
\ttext := C.CString(C.GoStringN(nil, 0) + C.GoString(nil))
\t_, _ = C.atoi(text)
\tC.free(C.CBytes(C.GoBytes(nil, 0)))
\t_ = C.totals{}
}
"""

os.environ["GOCACHE"] = os.path.abspath("cache")
os.environ["GOFLAGS"] = "-buildvcs=false"
os.mkdir("module")
os.chdir("module")
pathlib.Path("go.mod").write_text("module demo\n\ngo 1.22\n")
pathlib.Path("c.go").write_text(SOURCE)
subprocess.run(["go", "tool", "cgo", "-objdir", "../generated", "c.go"], check=True)
code = "".join(path.read_text() for path in pathlib.Path("../generated").glob("*.go"))
words = set(re.findall(r"\b[A-Za-z_]\w*", re.sub(r"//.*", "", code)))

names = pathlib.Path("names.go")
names.write_text("package demo\nvar original int\n")
accepted = []
for word in sorted(words | {"fresh"}):
    result = subprocess.run([os.environ["PROGRAM"], ".", "names.go:2:5", word], capture_output=True)
    assert result.returncode in (0, 1), result
    if result.returncode == 0:
        accepted.append(word)

assert "fresh" in accepted
names.write_text(f"package demo\nvar {', '.join(accepted)} int\n")
subprocess.run(["go", "build", "."], check=True)
