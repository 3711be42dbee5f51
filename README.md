# saferename

saferename renames one identifier throughout a Go module, where search and replace could quietly change what the program means. It brings along whatever has to change too, such as the methods that an interface ties together, and refuses a name that would clash with another or capture it. It prints a patch or explains the obstacle, and never writes a file.

## Renaming something
You need Stet, Go 1.25 or later, and a C compiler. `stet build` writes tmp/main, which needs the folder tmp/main.foreign beside it. It reads Go's standard library from `$GOROOT`, or from /usr/local/go if that isn't set.

    tmp/main [--docs] [--skip-broken] MODULE FILE:LINE:COLUMN NAME

MODULE is the folder that has go.mod, and FILE is relative to it. The position can be anywhere in a declaration's name or in a use of it. Lines and columns start at 1, and columns count bytes.

This renames an interface's method in the sample module, and tries the patch, whose paths start at the module's folder. Leave out `--dry-run` to apply it.

    $ tmp/main testdata/shapes shapes.go:5:23 Size > tmp/size.patch
    Renames method Area (shapes.go:5:23) to Size: 3 identifiers in 1 file.
    Also renames method Area (shapes.go:9:17), because shapes.Square implements shapes.Shape.
    Check by hand: reflection, as in JSON and templates, may know it by its old name.

    $ patch -p1 -d testdata/shapes --dry-run < tmp/size.patch
    checking file shapes.go

A name that isn't safe is refused:

    $ tmp/main testdata/shapes shapes.go:5:23 Side
    saferename: refused: method Area (shapes.go:9:17) would clash with field Side (shapes.go:7:21) in shapes.Square

The exit code is 0 for a patch, 1 for a refusal, 2 for a wrong command line or a file that can't be read, and 3 if the patch couldn't be finished. Read the "Check by hand" lines, and build and test after you apply a patch.

- **`--docs`** also changes the name in the declaration's own comments, in links such as `[Store.Len]`, and in examples such as ExampleStore_Len.
- **`--skip-broken`** gets past a module that doesn't compile on this machine, which is otherwise refused. It leaves out the broken packages and tests, and whatever imports them. The rename is still refused if a left-out file could be using the old name or the new, so mend that file first.

NOTES.md has the exact rules. A module of 100,000 lines takes about 4 seconds, and each further platform or tag adds to that. The Go toolchain's own, with 900,000 lines and 50 builds, takes about 10 minutes and over 2 gigabytes.

## Limits
The likeliest to do harm come first.

- Uses in other modules don't count.
- There's no warning for a type's name in XML, a method that becomes exported, a fuzz test's saved inputs, a variable that `-ldflags -X` sets, or a constant's new name that assembly tests for.
- Structs are tied although their tags differ, or although one embeds a field that the other names. An unrelated field or type is then renamed too, so read the "Also renames" lines.
- Without `--docs`, an example can get a name that `go test` rejects. With it, that can still happen to one that's named after the standard library.
- `--docs` can mistake an English word for the name, as in "Open files are kept" in Open's own comment. It misses a link whose package only another file imports, as in doc.go, and it changes a link even if the new name is hidden or ambiguous there.
- Some modules that build count as broken, and `--skip-broken` can then break them. That happens to a module that has:
  - an import of the standard library, if `$GOROOT/src` links out of GOROOT
  - an import from testdata, a linked folder, or a folder whose name begins with `.` or `_`
  - a file with `package documentation`, or a package that imports "C" and also declares `C`
  - broken code in a folder that go.mod says to `ignore`, or in a vendor folder that isn't at the top.
- Not every combination of tags is tried, so a clash or a tie that takes the tags of two files can be missed. So can an override in vendored code or the standard library, and a use that compiles on neither of the first two systems that lack an override. A file tagged `ignore || debug` is taken for a program by itself.
- A left-out file can lose a method that it needs and never spells. That happens if it doesn't import the interface's package itself, as with io.Writer in `bufio.NewWriter(t)`, or if a left-out type gets the method by embedding.
- In a left-out file, an example's name, a type assertion, a field that's filled by position and a use after an unterminated raw string are all missed. The "first error" that's given for its folder isn't always the first.
- Any other file that compiles in no build tried only stops a rename by having the old name or the new. Its imports don't count.
- C's types are unknown, so a rename can clash with a field of a C struct, and a mistake in an expression that depends on C isn't noticed. A Go type can lose a method that it only needs in a place that C hides, as in `(*T)(C.get()).Sort(v)`, and an assertion on such a value can start to succeed.
- A type assertion can change its answer if it's in a vendored file for another build, if it asks for a struct that's written in vendored code, or if it asks for a type such as `[]interface{ y() }` when a method x becomes y.
- `go build` is never run. Go's type checker passes some code that it rejects, such as a function with no body, and that code is neither refused nor left out.

## What's proved
Go's parser and type checker report a module's declarations, uses, scopes and types, by way of this project's own Go code. The proofs take those reports as true, and "compiles" means that they have no error. They have no uses in assembly, vendored code, or a file that's left out or compiles in no build tried. Nothing is proved about the Go code, or that the command finishes.

- **It's the rename that was asked for.** The new name goes to the declaration at the position, to those that are linked to it, and to no others. Two declarations of one name are linked if an identifier stands for both, an interface ties them, their structs have to match, or they're versions for different builds.
- **Linked declarations are renamed together or not at all.** For an interface, that's proved if it and the type are both in the module, if code asks for it at run time, if the type is an interface that embeds it, or if Go reports that left-out code, or code that depends on C, may use the type as that interface. Any other tie, such as an ordinary one to sort.Interface, is left to the check below that the module still compiles.
- **Only the chosen identifiers change,** at every reported use. `--docs` adds only the old name becoming the new in the prose of their own comments, in links to them and in their examples' names.
- **The patch gives exactly the files that were checked,** when it's applied to those that were read.
- **A name isn't made private** if Go reports a use of it in another package, or a mention in a skipped file, such as one under testdata.
- **Nothing is left out without `--skip-broken`,** and the step that leaves files out does nothing to a module that compiles. A rename is refused if a left-out file spells the old name where it could mean what's renamed.
- **A refusal changes nothing.** No file is ever written, and a refused rename prints no patch and exits with 1. Once planning has begun, the exit code is 0 just if the whole patch was written.

On every run, Go also checks the renamed files from scratch. It's proved that no patch is printed unless all of these hold:

- Every reported use refers to the same declaration as before.
- The module compiles on this machine, apart from what's left out, and no left-out file changes. In each build that's tried, every package that compiled still does.
- With `--docs`, the directives, cgo's preambles and the expected outputs are as they were. No example is lost, and one that was named after something in the module still has a name that refers to something, or to its package.

## What's only tested
- A safe rename is accepted. A command that refused everything would meet every claim above.
- Go's reports are right. That covers which files and builds are tried, which errors come from C's types, which interfaces are asked for at run time or used by code that can't be checked, and finding the versions, mentions, comments, links and examples. The tests compare these with the go command, a model of the builds or lists of cases.
- The program knows which member a name finds through embedded fields, and whether two signatures or two structs match. The proofs about links rely on those answers, and assume that working them out doesn't panic or loop. The first two are compared with Go's compiler, and matching structs have a few examples.
- Type assertions and calls through interfaces keep their answers. Scripts run programs before and after their renames.
- `--docs` changes every word and example that it should, and `--skip-broken` leaves out what the go command can't build and gives the same output on a module that compiles.
- `git apply` and `patch` read a patch as the proofs assume. A script tries both on 300 awkward files.
- The other refusals in NOTES.md, the warnings, the explanations and the reading of FILE:LINE:COLUMN are right.

## Working on it
The Go code runs in a sandbox. src/loader type-checks the module in each build, the other folders in src find the facts, and src/survey.go copies them into the report that src/survey.stet describes. From that, src/planner.stet finds what has to change together, and looks for an obstacle. Then src/plans.stet makes the rename in memory, asks for a second report and compares the two.

The main claims are on `Plan` in src/plans.stet, on `plan` in src/planner.stet, in src/left_out.stet and at the top of src/main.stet. Run `stet prove` to prove them, and `stet test --scripts` for the tests in src and the scripts in test.
