#!/usr/bin/env python3
"""cgo adds code to a package, which the type checker never sees. This offers each word of that code
to the built program, $PROGRAM, as a variable's new name. Go has to build the package with all of
the names that were accepted."""
import pathlib
import re

from harness import Module

SOURCE = """package demo

// #include <stdlib.h>
// typedef struct { int count; double share; _Bool done; } totals;
import "C"

func Use() {
\ttext := C.CString(C.GoStringN(nil, 0) + C.GoString(nil))
\t_, _ = C.atoi(text)
\tC.free(C.CBytes(C.GoBytes(nil, 0)))
\t_ = C.totals{}
}
"""

module = Module("module", {"c.go": SOURCE})
module.go("tool", "cgo", "-objdir", "../generated", "c.go")
code = "".join(path.read_text() for path in pathlib.Path("generated").glob("*.go"))
words = set(re.findall(r"\b[A-Za-z_]\w*", re.sub(r"//.*", "", code)))

module.write({"names.go": "package demo\nvar original int\n"})
accepted = []
for word in sorted(words | {"fresh"}):
    result = module.plan("names.go:2:5", word, check=False)
    assert result.code in (0, 1), result
    if result.code == 0:
        accepted.append(word)

assert "fresh" in accepted
module.write({"names.go": f"package demo\nvar {', '.join(accepted)} int\n"})
module.go("build", ".")
