#!/usr/bin/env python3
"""The proofs say how a patch is read, and this checks that git and patch agree. The built program,
$PROGRAM, renames a constant in generated files with awkward names and lines. Each tool has to give
exactly the renamed files."""
import os
import random

from harness import Module

NAMES = [b"plain", b"a b", b" first", b"tab\there", b"two\nlines", b'"quoted"', b"back\\101", b"-dash",
         "größe".encode(), b"not\xffutf8", b"del\x7f", b"a b/c d", b"a/a", b"b/b", b"dev/null"]

# In a raw string, these are lines of source that look like parts of a patch.
DECOYS = [b"--- a/go.mod", b"+++ b/go.mod", b"-- a/go.mod", b"++ b/go.mod", b"@@ -1 +1 @@", b"diff --git a/x b/x",
          b"\\ No newline at end of file", b"-- ", b"Unit", b"", b" ", b"\r"]

USE = b"\0"  # It marks each identifier that has to change.
rng = random.Random(1)


def source(package):
    lines = [b"package " + package, b'import "demo/units"', b"var _ units.Other"]
    for _ in range(rng.randrange(6)):
        # Changes that are up to six lines apart share a hunk.
        decoys = rng.choices(DECOYS, k=rng.randrange(1, 10))
        lines += [b"var _, _ = `", *decoys[:-1], decoys[-1] + b"`, units." + USE + rng.choice([b"", b" ", b" // Unit"])]
    lines += [b"// Unit"] * rng.randrange(5)
    endings = rng.choice([[b"\n"], [b"\r\n"], [b"\n", b"\r\n"]])
    text = b"".join(line + rng.choice(endings) for line in lines)
    return rng.choice([b"", b"\xef\xbb\xbf"]) + rng.choice([text, text.rstrip(b"\r\n")])


files = {b"go.mod": b"module demo\n\ngo 1.22\n", b"units/units.go": b"package units\nconst " + USE + b" = 1\ntype Other int"}
for name in NAMES:
    for number in range(20):
        files[b"%s%d.go" % (name, number)] = source(b"p")


def with_name(name):
    return {os.fsdecode(path): text.replace(USE, name) for path, text in files.items()}


def all_files(module):
    paths = [path for path in module.folder.rglob("*") if path.is_file()]
    return {str(path.relative_to(module.folder)): path.read_bytes() for path in paths}


# The module needs no standard library, so this also shows that the program runs with no GOROOT set.
del os.environ["GOROOT"]
original = Module("module", with_name(b"Unit"))
patch = original.plan("units/units.go:2:7", "One").stdout
assert all_files(original) == with_name(b"Unit"), "the module was changed"

# git mustn't take the folder for a part of a repository above it.
os.environ["GIT_CEILING_DIRECTORIES"] = os.getcwd()
for tool in [["git", "apply", "--whitespace=nowarn"], ["patch", "-s", "-f", "-p1", "--fuzz=0"]]:
    copy = Module(tool[0], with_name(b"Unit"))
    copy.apply(patch, tool)
    found, expected = all_files(copy), with_name(b"One")
    wrong = [path for path in found.keys() | expected.keys() if found.get(path) != expected.get(path)]
    assert not wrong, f"{tool[0]} gave the wrong {wrong}"
