#!/usr/bin/env python3
"""Asks a value for its type in many ways, where one has struct{ x int } in it and the other has
struct{ y int }. Go runs each before and after x is renamed to y by hand. The built program, $PROGRAM,
has to refuse just the renames that change the answer, and warn of the rest."""
import itertools

from harness import Module

# Declarations, the value's type and the type that's asked for. $V and $A are the two structs.
TYPES = [
    ("", wrapper.replace("$", "$V"), wrapper.replace("$", "$A"))
    for wrapper in ["$", "*$", "[]$", "[2]$", "map[$]int", "chan $", "func($)", "func() $", "struct{ f $ }", "[]interface{ M($) }"]
] + [
    ("type V = $V; type A = $A", "[]V", "[]A"),
    ("type Box[T any] int", "Box[$V]", "Box[$A]"),
    ("type List[T any] = []T", "[]$V", "List[$A]"),
    ("type V int; func (V) M($V) {}; type A interface{ M($A) }", "V", "A"),
    ("type V interface{ M($V) }; type A interface{ M($A) }", "[]V", "[]A"),
    ("type V []$V; type A []$A", "V", "A"),
    ("type V struct{ f $V }; type A struct{ f $A }", "V", "A"),
]

IS = "func is[T any](v any) bool { _, ok := v.(T); return ok }"
ASKERS = [
    "func ask(v any) bool { _, ok := v.($); return ok }",
    "func ask(v any) bool { switch v.(type) { case nil, $: return true }; return false }",
    f"func ask(v any) bool {{ return is[$](v) }}; {IS}",
]
GENERIC_ASKERS = [
    "func ask(v any) bool { return a[$](v) }; func a[T any](v any) bool { return b[T](v) }; "
    f"func b[T any](v any) bool {{ return c[T](v) }}; func c[T any](v any) bool {{ return is[[]T](v) }}; {IS}",
    "func ask(v any) bool { return like(v, ${}) }; func like[T any](v any, _ T) bool { _, ok := v.([]T); return ok }",
    "var ask = new(G[$]).has; type G[T any] int; func (*G[U]) has(v any) bool { _, ok := v.([]U); return ok }",
    "var ask = second[$, int]; func second[T, U any](v any) bool { _, ok := v.([]U); return ok }",
]

CASES = list(itertools.product(TYPES, ASKERS)) + [(("", "[]$V", "$A"), asker) for asker in GENERIC_ASKERS]
CASES.append((("", "$V", ""), "var ask = f[int]; func f[T any](v any) bool { _, ok := v.(struct{ #A T }); return ok }"))

sources = []
for ((declarations, value, asked), asker), (in_value, in_asked) in itertools.product(CASES, ["xy", "yx"]):
    source = f"package p\n{declarations}\n{asker.replace('$', asked)}\nvar value {value}\nvar Answer = ask(value)\n"
    source = source.replace("$V", "struct{ #V int }").replace("$A", "struct{ #A int }")
    sources.append(source.replace("#V", in_value).replace("#A", in_asked))


def position(source, name):
    before = source[: source.index(f"{{ {name} ") + 2].split("\n")
    return f"p.go:{len(before)}:{len(before[-1]) + 1}"


together, imports, prints = Module("all", go_version="1.25"), "", ""
for n, source in enumerate(sources):
    together.write({f"before{n}/p.go": source, f"after{n}/p.go": source.replace("{ x ", "{ y ")})
    imports += f'import before{n} "demo/before{n}"\nimport after{n} "demo/after{n}"\n'
    prints += f"println(before{n}.Answer != after{n}.Answer)\n"

together.write({"main.go": f"package main\n{imports}func main() {{\n{prints}}}\n"})
for source, changes in zip(sources, together.go("run", ".").stderr.split(), strict=True):
    result = Module("one", {"p.go": source}, go_version="1.25").plan(position(source, "x"), "y", check=False)
    assert result.code == {"true": 1, "false": 0}[changes], f"changes: {changes}\n{source}{result.stderr}"
    assert f"identical to the one with field y ({position(source, 'y')})" in result.stderr, source + result.stderr
    assert result.stderr.count("identical") == 1, source + result.stderr
