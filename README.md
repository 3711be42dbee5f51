# saferename

Renames one identifier throughout a Go module. It brings along whatever has to change with it, such as the methods that an interface ties together, and refuses a name that would clash with another or capture it. It prints a patch or explains the obstacle, and never writes a file.

    saferename MODULE FILE:LINE:COLUMN NAME

MODULE is the folder that has go.mod, and FILE is relative to it. The position can be anywhere in a declaration's name or in a use of it. Lines and columns start at 1, and columns count bytes, as in Go's own messages.

## Building and running
You need Go 1.25 or later, and a C compiler. `stet build` writes tmp/main, which needs the folder tmp/main.foreign beside it. It reads Go's standard library from `$GOROOT`, or from /usr/local/go if that isn't set.

    $ tmp/main testdata/shapes shapes.go:5:23 Size > size.patch
    Renames method Area (shapes.go:5:23) to Size: 3 identifiers in 1 file.
    Also renames method Area (shapes.go:9:17), because shapes.Square implements shapes.Shape.
    Check by hand: reflection, as in JSON and templates, may know it by its old name.

    $ tmp/main testdata/shapes shapes.go:5:23 Side
    saferename: refused: method Area (shapes.go:9:17) would clash with field Side (shapes.go:7:21) in shapes.Square

    $ tmp/main testdata/shapes shapes.go:7:6 Box > box.patch
    Renames type Square (shapes.go:7:6) to Box: 3 identifiers in 1 file.

    $ patch -p1 -d testdata/shapes --dry-run < box.patch
    checking file shapes.go

The patch's paths start at the module's folder. The exit code is 0 for a patch, 1 for a refusal, 2 for a wrong command line or a file that can't be read, and 3 if the patch couldn't be finished. NOTES.md says what's renamed together, and what's refused.

It type-checks the module twice, along with the standard library that it imports. A module of 70,000 lines takes about 4 seconds. The Go toolchain's own, with 900,000 lines and 23 combinations of platform and tags, takes about 4 minutes and several gigabytes.

## How it works
Go's go/parser and go/types run in a sandbox, and report declarations, uses, scopes and types (src/survey.go and src/loader). From those facts, src/planner.stet finds what has to change together, and looks for an obstacle. Then src/plans.stet makes the rename in memory, has Go check the result from scratch, and compares the two reports.

## What's proved
These take Go's reports as true. Nothing is proved about the Go code.

- In the renamed files, the new name replaces the old at every reported use of the chosen declarations, and no other byte changes. Writing those files as a patch is only tested.
- A name isn't made private if Go reports a use of it in another package.
- Given the links between declarations, the group that's found leaves none of them behind. Finding the links is only tested.
- No file is written, a refused rename prints nothing on standard output, and a patch is only printed for a plan that passed its checks.

**Checked on every run:** after the rename, every package that compiled still does, and every use refers to the same declaration as before. It's proved that no plan can skip the comparison of uses.

## What's only tested
- Which methods an interface ties together, which structs have to match, and that type assertions to interfaces keep their answers. A script runs a program before and after each of 28 attempted renames.
- The explanations for scopes and embedded fields. On generated programs, they refuse just when Go's second look does.
- The other refusals in NOTES.md, finding the identifier at a position, and choosing the files and builds.
