# saferename

Renames one identifier throughout a Go module. It brings along whatever has to change with it, such as the methods that an interface ties together, and refuses a name that would clash with another or capture it. It prints a patch or explains the obstacle, and never writes a file.

    saferename [--docs] [--skip-broken] MODULE FILE:LINE:COLUMN NAME

MODULE is the folder that has go.mod, and FILE is relative to it. The position can be anywhere in a declaration's name or in a use of it. Lines and columns start at 1, and columns count bytes, as in Go's own messages.

## Building and running
You need Go 1.25 or later, and a C compiler. `stet build` writes tmp/main, which needs the folder tmp/main.foreign beside it. It reads Go's standard library from `$GOROOT`, or from /usr/local/go if that isn't set.

    $ tmp/main testdata/shapes shapes.go:5:23 Size > size.patch
    Renames method Area (shapes.go:5:23) to Size: 3 identifiers in 1 file.
    Also renames method Area (shapes.go:9:17), because shapes.Square implements shapes.Shape.
    Check by hand: reflection, as in JSON and templates, may know it by its old name.

    $ tmp/main testdata/shapes shapes.go:5:23 Side
    saferename: refused: method Area (shapes.go:9:17) would clash with field Side (shapes.go:7:21) in shapes.Square

    $ tmp/main testdata/shapes shapes.go:7:6 Box > box.patch
    Renames type Square (shapes.go:7:6) to Box: 3 identifiers in 1 file.

    $ patch -p1 -d testdata/shapes --dry-run < box.patch
    checking file shapes.go

The patch's paths start at the module's folder. The exit code is 0 for a patch, 1 for a refusal, 2 for a wrong command line or a file that can't be read, and 3 if the patch couldn't be finished. NOTES.md says what's renamed together, and what's refused.

Read the summary's "Check by hand" lines. They point out a skipped file that still has the old name, two unnamed structs that become identical, a member that reflection will see differently, an example that may be named after what's renamed, and a folder that `--skip-broken` leaves out. They never change the patch or the exit code.

It type-checks the module twice, along with the standard library that it imports. A module of 70,000 lines takes about 4 seconds, and 20 megabytes of skipped Go files add about one more. An override that only some platforms have can add a platform or two to check, at about 2 seconds each with net/http. On a module of 100,000 lines, `--docs` adds about a second for every 80 examples that follow. The Go toolchain's own, with 900,000 lines and 50 combinations of platform and tags, takes about 10 minutes and over 2 gigabytes.

## Bringing the documentation along
`--docs` makes the same rename, and puts these in the same patch:

- **The declaration's own comments,** above it and after it. The old name changes as the first word, or the second after "A", "An" or "The". If it has a capital letter, it also changes after any white space, unless a package-level declaration there keeps that name.
- **Links in any comment,** such as `[Store]` and `[*db.Store.Len]`. A part changes only if it refers to what's renamed.
- **Examples,** such as ExampleStore_Len. One that's named after an import follows too, if `go test` would otherwise reject its name, and finding that out takes one more type check. If one can't follow, because the new name is private, has an underscore or causes a clash, the whole rename is refused.

Directives, cgo's preamble and an example's expected output never change, and nothing is wrapped again. The summary counts the words that changed in comments. A "Check by hand" line points to an old name that's left in the declaration's own comment, in a directive, or in another package's link to a name that becomes private.

## Getting past a broken package
A module that doesn't compile on this machine is refused. `--skip-broken` leaves out each package that doesn't compile, and whatever imports it, and renames the rest. If only a folder's tests don't compile, it leaves out just those. On a broken module, that takes one more type check.

A file that's left out is never in the patch, and a position in it is refused. Each such folder gets a line in the summary:

    Check by hand: the package in folder wip is left out, because of wip/w.go:3:17: undefined: many.

**The rename is still refused if a left-out file could be using the old name or the new,** since that use couldn't follow. Mend that file first. For an exported field or method, any identifier that's spelled like it counts.

The outside packages that left-out files import still count, so MarshalJSON keeps its name if one imports encoding/json. A type also keeps the methods that it needs for any interface of such a package, as Len for sort.Interface, whether or not it's used as one.

## Limits
- Not every combination of tags is tried. A declaration's versions are renamed together anyway, but a clash or a tie that only shows with the tags of two different files can be missed. So can an override in vendored code or the standard library, and a use that compiles on neither of the first two systems that lack an override.
- A left-out file can still lose a method that it needs and never spells. That's if the interface is from a package that it doesn't import itself, as io.Writer is for `bufio.NewWriter(t)`, or if the type that implements it is left out too and gets the method by embedding. Its own type assertions aren't seen, and a field that it fills by position can be made private.
- Any other file that compiles in no build tried stops a rename only by having the old name or the new. Its imports don't count.
- C's fields are unknown. So a rename can clash with one, in a type that's declared as a C struct or embeds one. A Go type can lose a method that it only needs for a place that C hides, as in `(*T)(C.get()).Sort(v)`, and an assertion on such a value can start to succeed.
- A file under testdata, or whose name or folder begins with `_`, is only searched for the old name, and never changes. One that's unreadable or a symbolic link isn't searched.
- Only the module's own unnamed structs are checked for becoming identical. An assertion can still change its answer if it asks for a struct that's written in vendored code, or for a type such as `[]interface{ y() }` when a method x is renamed to y.
- Other modules' uses don't count.
- `--docs` can mistake an English word for the name. Renaming Open also changes "Open files are kept" in its own comment, so read the patch.
- A link follows its name even if the new one is hidden or ambiguous there, as `[Box.Kind]` does if Box has a Sort besides the promoted Kind that becomes one.

## How it works
Go's go/parser and go/types run in a sandbox, and report declarations, uses, scopes and types (src/survey.go and src/loader). From those facts, src/planner.stet finds what has to change together, and looks for an obstacle. Then src/plans.stet makes the rename in memory, has Go check the result from scratch, and compares the two reports.

## What's proved
These take Go's reports as true. The reports come from Go's type checker, by way of this project's own Go code. Nothing is proved about that code, or that the command finishes. The claims are on `Plan` in src/plans.stet, on `plan` in src/planner.stet, in src/left_out.stet, and at the top of src/main.stet.

Here, "compiles" means that the type checker finds no error, apart from those in expressions that depend on C's types. `go build` is never run, and the two can disagree, **above all on cgo,** so build and test after you apply a patch. "Where the proofs stop" has the cases.

- **It's the rename that was asked for.** The name on the command line goes to a declaration that's named at that line and column, to those that are linked to it, and to no others. Two declarations of one name are linked if an identifier stands for both, an interface ties them, they're fields of structs that have to match, or they're versions of one declaration for different builds.
- **Methods that an interface ties are renamed together or not at all.** That's proved if the type and the interface are both in the module, if code asks for the interface at run time, or if one interface embeds the other. It's also proved if Go reports that left-out code, or code that depends on C, may use the type as that interface. Any other tie, such as an ordinary one to sort.Interface, is left to the check that the module still compiles.
- **A declaration's versions are renamed together or not at all.** Those are all that Go reports, in any build tried, for one package-level name or one member of a package-level type.
- **Only the chosen identifiers change.** The new name replaces the old at every reported use of the chosen declarations. Without `--docs`, no other byte changes.
- **`--docs` only turns the old name into the new, and only in documentation.** That's a renamed declaration's own comment, the part of a link that refers to it, or its part of an example's name, wherever that example is named. A word of a comment only changes on a line that Go reports as prose.
- **The patch gives exactly those files,** when it's applied to the files that were read from MODULE. It has a part for each file that changes, and nothing else.
- **A name isn't made private** if Go reports a use of it in another package, or a mention of it in a skipped file.
- **Nothing is left out without `--skip-broken`.** With it, the step that leaves files out does nothing to a module that compiles. That the output is then the same is only tested.
- **A rename is refused if a left-out file spells the old name and could mean what's renamed.** For a package-level name, that's in its own folder or through an import. For a field or method, it's in its own folder, or anywhere if it's exported.
- **A refusal changes nothing.** No file is ever written. A refused rename prints nothing on standard output, and exits with 1. Once planning has begun, the exit code is 0 just if the whole patch was written.

### Checked on every run
Go checks the renamed files from scratch. It's proved that no patch is printed unless all of these hold:

- Every use that Go reports refers to the same declaration as before.
- The module compiles on this machine, before and after, apart from what's left out. In each build that's tried, every package that compiled still does, even if it's left out.
- A file that's left out doesn't change.
- With `--docs`, the directives, cgo's preambles and the expected outputs are just as they were. No example is lost, and one that was named after something in the module still has a name that refers to something, or to its package. That doesn't cover an example that's named after the standard library, which a rename can make `go test` reject.

### Where the proofs stop
- The type checker doesn't know C's types, or how cgo reads `C.x`. This project's Go code decides which errors depend on them, and finds where such a value becomes an interface. That's only tested, and so is refusing the name `C`. A mistake in an expression that depends on C isn't noticed. A package that imports "C" and also declares `C` is called broken.
- The type checker passes some code that `go build` rejects, such as a function with no body. That's neither refused nor left out.
- A left-out file is only protected where it spells the name, and through the packages that it imports. Finding those is only tested.
- The ties are stated with the program's own answers to three questions: which member a name finds through embedded fields, whether two signatures match, and whether two structs have the same fields. Those answers are only tested, and the proofs assume that working them out doesn't panic or loop.
- Go reports no uses in assembly, vendored code or a file that's left out or doesn't compile, and only those of the builds that are tried. Which builds those are, and which interfaces are asked for at run time, is only tested. So is finding the versions and the mentions, whose a comment is, which comments do something, and what a link or an example's name refers to. Limits, above, lists what's still missed.
- How `git apply` and `patch` read a patch is written down in src/patch.stet for the headers, and in Stet's diff library for the hunks. That the real tools agree is only tested.
- A command that refused every rename would meet all of these claims. That a safe rename is accepted is only tested.

## What's only tested
- Which types implement which interfaces, and with which methods. The answers are compared with Go's compiler on generated structs that embed each other, and on every pair from a list of parameter types. Matching structs have a few examples.
- That type assertions to interfaces keep their answers, and that a call through an interface doesn't fall through to an embedded method. A script runs a program before and after each of 28 attempted renames, and Go is asked about generated interfaces.
- Which unnamed structs would become identical, and which of them are asserted. The answers are compared with Go's on every pair from a list of structs, and a script runs over 100 assertions before and after a rename.
- The warnings about fields. A script compares them with what encoding/json writes before and after.
- Which skipped files mention a name, that they never change, and that a broken or unreadable one stops nothing.
- Which files an error leaves out, which of their words could be imported, and that `--skip-broken` gives the same output on a module that compiles. A script compares what's left out of 60 generated packages with what the go command can't build.
- That git and patch give the renamed files. A script tries both on 300 generated files with awkward names and lines.
- The explanations for scopes and embedded fields. On generated programs, they refuse just when Go's second look does.
- Choosing the files and builds. The files are compared with `go list`, the builds with a model of constraints and of overrides, and a run that skips packages it has seen with one that doesn't.
- That a left-out file's imports count. Renames that are refused in a sound module are tried again with the importer left out.
- Code that depends on C's types, on lists of sound statements, real errors and ways to become an interface. A script runs programs with cgo and overrides after their renames.
- The names that cgo needs. A script builds a package with every word of cgo's code that's accepted.
- That `--docs` changes every word and example that it should, which words of a declaration's own comment those are, and its warnings. A script runs `go test` and `go doc` before and after seven renames, with examples in two folders, and asks `go test` which new names an example can have.
- The other refusals in NOTES.md, the summary, and splitting FILE:LINE:COLUMN into its parts.
