# Notes

## Rules that must always hold
1. After a rename, every use refers to the same declaration as before, whether or not the build has its override.
2. Only the chosen identifiers change, byte for byte. --docs adds only the old name becoming the new in their own comments, in links and in examples' names.
3. Methods that are tied by an interface are renamed together or not at all, and so are a declaration's versions for different builds.
4. A name that another package of the module uses is never made private, even if that's a demo in a skipped folder.
5. A refusal changes nothing: it prints no patch, and no file is touched.
6. The name that was given goes to the declaration at the position and those linked to it, and to no others.
7. Every package that compiled still does, in each build that's tried.
8. Applying the patch gives exactly the files that were checked.
9. A warning never changes the patch or the exit code.
10. With --docs, the program does just what it does after the plain rename, and every example that ran still runs, against the same expected output.
11. A file that's left out is never in the patch, not even for a comment.
12. On a module that compiles, --skip-broken changes nothing in the patch, the summary or the exit code.
13. A patch never takes from a type a method that an imported interface needs, just because the type comes from C or the importer is left out. The exceptions are under Limits in README.md, in the items on a left-out file's methods and on C's types.

## Other rules
Which files are read:
- The files that `go build ./...` looks at are compiled, with their tests, and so are those in go.mod's `ignore` folders and in a vendor folder that isn't at the top. A source file among them that's a symbolic link is an error. Nested modules and names that begin with `.` aren't read.
- A Go file under testdata, or a name that begins with `_`, is *skipped*. It never changes, and is only searched for mentions, even if it's broken. One that's unreadable or a symbolic link is passed over in silence.
- A skipped file *mentions* an exported package-level name, field or method if it imports any package of the module, and has that name as a whole word outside comments and strings. A package in a skipped folder counts as the module's, and a vendored one doesn't.
- Nothing is fetched, so a module may only use Go's standard library and its own vendor folder. go.work and `replace` lines aren't followed. A go.mod with no module line is refused, even with --skip-broken.
- An expression that depends on C's types is no error, in any package. That includes a type such as `type Mode C.int`. Other errors there still count.

Which builds are tried:
- A file for another platform or tag is checked in a build that includes it, and on a second system if it doesn't compile there. One with the tag `ignore` is a program by itself.
- It's also checked together with each such file in its package or one that it depends on, if a platform and the tags of one of the two allow that.
- A file that can see an override, or one that the new name could make, is also checked with each choice of the files that give that struct its members, or that declare that built-in name, if a platform and one file's tags allow it. `import "C"` counts as the tag `cgo`.

What changes together:
- A method changes with that of every interface in the module that its type implements, even if it's never assigned to one. A pointer's methods count, and a type parameter matches any type. An interface's method changes with the same one in an interface that it embeds.
- A type changes with the fields that embed it.
- The fields of a struct with no name change with those of every struct in the module that has the same fields. Two named structs are only tied by a conversion between them, and one through a type parameter refuses the rename.
- A package's package-level declarations of one name, for different platforms or tags, change together whatever their kinds. So do the fields and methods of one name on its package-level types of one name. An external test is another package.
- There, a type that's declared as another, with or without `=`, has that one's members as Go gives them, if its own package declares them. A member that's only promoted by embedding doesn't count.
- Any other declarations for different builds change together if they share a use, as an override in some builds does with the embedded member that the others use. So a package's own `min` can't be renamed if a use of it means the built-in one in another build.

Which renames are refused:
- One of a name that's declared outside the module or tied to one that is, or of an import that has no name of its own.
- One to the name that it already has, or to `_`.
- One that changes whether a function is `init`, `main`, a test, a benchmark, a fuzz test or an example.
- One that makes private a field that has a tag, or a name that an external test uses or a skipped file mentions. Another reason, such as a clash, is given before a mention.
- One that merges two methods of an interface, or makes a type start to implement an interface that's asked for at run time, stop implementing one of the module's, or implement any with a different method. Code *asks for* an interface by an assertion, a type switch or reflection, which is where a pointer to it is passed, assigned, returned, sent or listed as an `any`.
- One that makes two different unnamed structs of the module identical, if either is the type in an assertion or a type switch's case, or a part of it. That includes through an alias, a type argument or a method of the interface that's asked for. A type parameter matches any type, structs in different builds are compared too, and a named type stays distinct.

Which methods keep their names:
- One that a type needs for an outside interface that it's used as, even if the type is declared as C's or the expression depends on C.
- One that a type needs for an interface that's asked for, if either is outside the module. Whether a value ever gets there isn't considered, so `String` and `Close` are usually refused, and `Error` always is.
- One that any type of the module needs for an interface that a value becomes where C hides its type, as in `sort.Sort(list(C.count()))`.
- One that a type declared as C's, or one that embeds it, needs for any interface, if C hides the place that some value goes to, as in `p.x = v` or `p.f(v)`. That's unless the value's type is plainly Go's, or it's written `C.x` or `C.f(…)`.
- One that a type of the module needs for any interface of an outside package that a left-out file itself imports, even if nothing uses it as one. An alias counts as its package's interface.

Which names are refused because of code that can't be checked:
- An old or new name that could refer to the declaration from a file that's left out or compiles in no build tried, an expression that depends on C's types, or vendored code that depends on the module. So one stale test stops the rename of whatever its folder's tests name.
- In a left-out file of another folder, a word only counts for a package-level name if it could be imported. It has to follow the name of one of the module's packages or one given to an import, or else have no qualifier in a file with a dot import. For an exported field or method, any word counts.
- An old name that's in assembly, a file that it includes, `//go:linkname` or `//export`. The same goes for the new name of a package-level declaration.
- In a package that uses cgo, a package-level name that cgo's own code may need: a built-in one, `syscall`, `unsafe`, `runtime_throw`, or one that begins with `_C`, `_cgo` or `__cgo`.
- In a file that imports "C", the name `C` for anything that's declared inside a function or a signature, apart from fields, methods and labels. A local that's called `C` there keeps its name if it comes before a dot, since cgo takes that for C's own.

What gets a warning:
- A field that becomes exported, which reflection "will now see", or private, which it "will no longer see". An embedded field that follows its type counts. After any other rename of an exported field or method, reflection may know it by its old name.
- Two unnamed structs that become identical, if that isn't refused.
- Each skipped file that mentions the old name, with its first mention.
- An example that may be named after what's renamed, and doesn't follow.
- Each folder that's left out, with its first error. For an import of a left-out package, that error names the package. The top folder is called `.`.

With --skip-broken:
- A package is *left out* if it doesn't compile on this machine, or imports one that's left out in this machine's build. That takes its tests and its files for other platforms and tags, but not a program with the tag `ignore` in its folder. A vendored package counts, if something imports it.
- All of a folder's test files, internal and external, are left out if any of them doesn't compile on this machine or imports a package that's left out.
- A position in a left-out file is refused, with the error that it's left out for.
- The outside packages that left-out files import count as if those files compiled, and so does all that they import. That includes a vendored one that's broken, apart from its files that don't parse.

With --docs, in comments:
- A declaration's *own comments* are the doc comment and the trailing comment of a package-level name, field or method. A function's trailing comment follows its last brace. The comment of `var a, b int` belongs to both, and that of a group in parentheses to none, even in a group of one.
- There, the old name changes as the first word, or as the second after "A", "An" or "The". Directive lines aren't counted, and a word with punctuation right before it, as in `-name`, stays.
- If it has a capital letter, it also changes there as any whole word after white space, unless a package-level declaration of that package keeps the name. `//` isn't white space.
- Directives, cgo's preamble and an example's expected output never change. Nor does a word if the new name would turn its line into one of those, as `line` would in `//row is next`, or a comment in vendored code or a file that compiles in no build tried.
- An own comment that still has the old name as a whole word, outside links, gets one warning, with the first place. So does any other comment that has it in a directive's arguments: anywhere in the module for an exported name, and in its folder for a private one.
- The summary counts the words that change in comments.

With --docs, in links:
- A link is `[Name]`, `[Type.Member]`, `[pkg.Name]` or `[pkg.Type.Member]`, perhaps with a `*`, in any comment. Private names, fields and promoted members count. Each part changes just if it refers to something renamed, even pkg. A bare `[pkg]` stays.
- It has to be where `go doc` would see one. So there's none in `map[Key]int`, a code block or a heading, or if the comment gives that text a URL. A `[Name]` that names nothing is an ordinary word.
- pkg is an import's name in that file, or else the package's own name, or else a full import path. `[Name]` may come from a dot import. If `[a.b]` could start with a package or a type, it's the package, unless only the type has a b.
- A link means what it does in the builds that have its file. If it names nothing there, or the file's package doesn't import that package, any build counts.
- A link from another package to a name that's made private stays, with a warning.

With --docs, in examples:
- ExampleF, ExampleT and ExampleT_M, perhaps with `_` and a suffix that starts in lower case, follow their F, T or M, in the test files of F's or T's folder. M may be promoted. As for `go vet`, F and T may be any exported package-level name, and M may be a field.
- One with no subject in its folder follows an F, T or M that its package imports, if `go test` would otherwise reject its name in any build tried. So it stays if another import has that name too, or another M is promoted in its place.
- One whose folder has its subject never follows an import. So if it's an external test that imports another package's Sum, and not its own package, renaming either Sum is refused, since `go test` would then reject ExampleSum.
- An example is renamed like any function, with its uses, own comments and links. An obstacle to that refuses the whole rename, and so does a new name that's private or has an underscore.
- It's also refused if an example's T_M would become ambiguous, since `go test` would then run nothing in that package. So is renaming an example that has a subject in the module to a name that `go test` rejects, and hiding its imported T behind one that has no M.
