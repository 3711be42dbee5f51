// Tests of files that import "C", and of types that are declared as C's.
import ./helpers { expect_renamed, refusal_of, skipping_broken, sortable, summary_of }

test "a parameter can't be called C where cgo would take its fields for C's" {
  example = `
    // int x = 7;
    import "C"
    type point struct{ x int }
    func show(«p» point) { println(p.x) }
    `

  expect refusal_of(example, "C")
    == "variable p (a.go:5:11) can't be called C, because cgo takes every C.x in its file for C's own"
}

test "C is refused for just what a function or a signature declares, in just cgo's files" {
  (code, is_refused) = each(
    (`func f() { «x» := 1; _ = ‹x› }`, true),
    (`func f() { const «x» = 1 }`, true),
    (`func f() { type ‹x› int; _ = struct{ «x» }{} }`, true),
    (`func f() { type T[«x» any] int }`, true),
    (`func f(y any) { switch «x» := y.(type) { default: _ = ‹x› } }`, true),
    (`func f() («x» int) { return }`, true),
    (`func f[«x» any]() {}`, true),
    (`type T int; func («x» T) f() {}`, true),
    (`type T[P any] int; func (T[«x»]) f() {}`, true),
    (`var f = func() { var «x» int; _ = ‹x› }`, true),
    (`type F func(«x» int)`, true),
    (`type I interface{ f(«x» int) }`, true),
    (`type T[«x» any] []‹x›`, false),
    (`type T int; func (T) «x»() {}`, false),
    (`func f(interface{ «x»() }) {}`, false),
    (`func f(s struct{ «x» int }) { _ = s.‹x› }`, false),
    (`func f() { «x»: for { break ‹x› } }`, false),
  )

  refusal = refusal_of("import \"C\"\n{code}", "C")
  expect (refusal is not none) == is_refused
  expect not is_refused or refusal?.contains("can't be called C") == true
  expect_renamed("{code}\n-- c.go --\npackage m\nimport \"C\"", "C")
}

test "no rename changes which selectors cgo takes for its own" {
  example = each(
    `type point struct{ x int }; func show(«C» point) { println(C.x) }`,
    `type point struct{ «x» int }; func show(C point) { println(C.x) }`,
  )

  expect refusal_of("import \"C\"\n{example}", "y") is not none
  expect_renamed("import \"C\"\nfunc show(«C» int) \{ println(‹C›) }", "y")
}

test "a module that uses a type declared as C's isn't called broken" {
  example = `
    -- a/a.go --
    package a
    func «Sum»() int { return 1 }
    -- c/c.go --
    package c
    // struct p { int x; };
    import "C"
    import "m/a"
    type Mode C.int
    type P C.struct_p
    var first Mode = 0
    func Number(m Mode) int { return int(m + 1) }
    func X(p *P) int { return int(p.x) }
    var One = a.‹Sum›()
    `

  expect_renamed(example, "Total")
  expect skipping_broken(example, "Total").is_empty()
  expect summary_of(example, "Total")
    == ["Renames function Sum (a/a.go:2:6) to Total: 2 identifiers in 2 files."]
}

const c_types = `
  // #define N 4
  // typedef struct p { int X; struct p *Next; char Name[N]; } p;
  // typedef void (*callback)(void);
  import "C"
  type (
    Mode C.int; Ratio C.double; Byte C.uchar; Flag C.bool; Other Mode
    P C.p; Handle *C.p; Buffer [C.N]byte; Callback C.callback
    Wrapper struct{ *P; Mode Mode; Raw C.int; Text *C.char }
    Modes []Mode
  )
  const Fast Mode = 1
  func Raw() C.int { return C.N }
  func Take(Mode, ...Mode) {}
  func Pair() (Mode, *P) { return 0, nil }
  func (m Mode) Number() int { return int(m) }
  func Most[T ~int32 | ~int](a, b T) T { return a }
  func First[S ~[4]E, E any](s S) E { return s[0] }
  `

// The statement is in the types' own package, or in one that doesn't import "C".
fn with_statement(statement: Str) -> Text {
  start = each("c/use.go --\npackage c", "user/use.go --\npackage user\nimport . \"m/c\"")
  imports = if statement.contains("unsafe.") { "import \"unsafe\"" } else { "" }
  """
    var «x» int
    -- c/c.go --
    package c
    // #include <stdbool.h>
    {c_types}
    -- {start}
    {imports}
    func f(m Mode, p *P, h Handle, b Buffer, w Wrapper, n int, s []int) \{
    {statement}
    }
    """
}

const sound_statements = `
  _, _, _, _ = int(m), float64(Ratio(1)), uint8(w.Mode), string(rune(m))
  _, _, _, _ = Mode(n), Mode(3), Other(m), Ratio(1.5)
  _, _, _, _, _ = m + 1, 1 + m, m * m, -m, ^m
  _, _, _, _ = m << 2, n << m, 1 << m, m &^ Fast
  _, _, _, _ = m == 0, 0 != m, m < m, (m) >= (2)
  m++; m -= 1; m |= m; m <<= n; n >>= m; m = 2
  var v, u Mode = 0, 'a'; _, _ = v, u
  var r Ratio; r /= 2; _ = complex(r, r)
  var on Flag = true; if on { _ = !on && on || false }; for on {}
  Take(1); Take(m, 2, 3); Take(0, Modes{1, 2}...)
  _ = func() (int, Mode) { return 0, 0 }
  _, _, _ = []Mode{1, 2: 3}, Wrapper{Mode: 1}, map[string]Mode{"a": 1}
  name := "a"; _ = map[Mode]string{0: name}[0]
  names := map[Mode]string{}; names[1] = ""; delete(names, 1)
  c := make(chan Mode, m); c <- 1; select { case c <- 2: }
  switch m { case 0, 2: case Fast: }
  switch 1 { case m.Number(): }; switch Fast { case m, 2: }
  _, _, _ = s[m], s[m:m:m], make([]int, m, m)
  for range m {}; for i := range m { _ = i }
  _, _, _ = min(m, 1), max(2, m), append(Modes{}, 1)
  _, _ = Most(m, 1), Most[Mode](1, 2)
  _ = int(p.X) + int(p.Next.X) + int((*p).X) + int(h.X) + int(w.X) + int(w.P.X); p.X = 1; p.X++
  _, _, _ = P{X: 1}, &P{}, []*P{{X: 2}}
  _, _, _, _ = h == nil, nil != h, *h, P(*h); h = nil
  var call Callback = nil; _ = call != nil
  _, _, _ = unsafe.Pointer(h), Handle(unsafe.Pointer(p)), (*P)(unsafe.Pointer(p))
  _, _, _ = unsafe.Sizeof(m), unsafe.Offsetof(p.X), unsafe.Slice(&p.Name[0], m)
  _, _, _ = unsafe.Slice(h, 1), unsafe.Add(nil, m), unsafe.String(&b[0], m)
  _, _, _, _ = b[0], b[:], len(b), cap(&b); b[n] = 1; copy(b[:], "a")
  for i, c := range b { _, _ = i, c }; for range &b {}
  var a [4]byte = b; b = a; _, _, _ = a == b, Buffer(a), (*[4]byte)(&b)
  _, _ = First(b), Buffer{1, 2}
  _, _ = (*Other)(&m), string([]Byte{65})
  _, _, _, _ = int(Raw()), int(w.Raw), w.Raw + 1, Raw() == 0; w.Raw++; w.Raw = 1
  _, _, _, _ = w.Text == nil, *w.Text, s[w.Raw], unsafe.Pointer(w.Text)
  _, _, _ = Mode(Raw()), (*Mode)(&w.Raw), -Raw(); for range Raw() {}; switch Raw() { case 1: }
  _ = func() int { panic(m + 1) }
  _ = func() int { if n > 0 { return 1 } else { panic(p.X) } }
  var a [1]int; _ = any(p.X).([len(a)]int)
  _ = any(m + 1).(unsafe.Pointer)
  m, p = Pair(); Take(func() (Mode, Mode) { return 1, 2 }())
  `

test "nothing that depends on C's types is an error" {
  set_time_limit(120s)
  example = with_statement(each(sound_statements.lines()))
  expect_renamed(example, "y")
}

test "any other error still counts, before or after one that depends on C's types" {
  set_time_limit(120s)
  (statement, error) = each(
    (`_ = missing`, "undefined: missing"),
    (`_ = int(m) + missing`, "undefined: missing"),
    (`Take(missing)`, "undefined: missing"),
    (`unused := m`, "declared and not used: unused"),
    (`n = "Mode"`, "cannot use \"Mode\""),
    (`n = Take`, "cannot use Take"),
    (`n = p`, "cannot use p"),
    (`m = n`, "cannot use n"),
    (`var _ string = m.Number()`, "cannot use m.Number()"),
    (`_ = m.Number() + "a"`, "m.Number() + \"a\""),
    (`_ = s[n:].X`, "s[n:].X undefined"),
    (`_ = Modes{}.X`, "Modes\{}.X undefined"),
    (`_ = Modes{} + 1`, "Modes"),
    (`Take()`, "not enough arguments"),
    (`m.Number(m)`, "too many arguments"),
    (`m, p, n = Pair()`, "assignment mismatch"),
    (`_ = Wrapper{Missing: 1}`, "unknown field Missing"),
    (`var m Mode`, "m redeclared"),
    (`_ = func() Mode { _ = m + 1 }`, "missing return"),
    (`var _ error = Modes{}`, "does not implement error"),
    (`_ = func() { goto missing }`, "label missing not declared"),
  )

  body = each("{statement}", "_ = m + 1\n{statement}", "{statement}\n_ = int(p.X)")
  refusal = refusal_of(with_statement(body), "y") else panic("it's refused")
  expect refusal.starts_with("the module doesn't compile: ") and refusal.contains(error)
}

test "what depends on C's types is only in the way of a name that it has" {
  types = "import \"C\"\ntype Mode C.int; type P C.struct_p"
  expect refusal_of("{types}\ntype S struct\{ «x» int }\nfunc f(p *P) \{ _ = p.x }", "y")
    == "x at a.go:5:22 can't be checked, because its meaning depends on C code"

  code = each(
    `func f(«m» Mode, p *P) int { return int(‹m› + 1) + int(p.x) }`,
    `func (Mode) «m»() int { return 1 }; func f(v Mode) Mode { return v + Mode(v.‹m›()) }`,
    `type S struct{ «m» Mode }; func f(s S) { s.‹m›++; _ = S{‹m›: 1} }`,
    `type «M» C.int; var v ‹M› = 0; var _ = ‹M›(1) + v`,
  )

  expect_renamed("{types}\n{code}", "y")
}

test "a field that another package fills by position stays exported, even if its type is C's" {
  value = each("1", "m.Mode(1)", "m.Fast")
  user = "-- p/p.go --\npackage p\nimport \"m\"\nvar _ = m.S\{{value}}"
  types = "import \"C\"\ntype Mode C.int; var Fast Mode; type S struct\{ «X» Mode }"
  expect refusal_of("{types}\n{user}", "x")?.starts_with("the module would no longer compile")
    == true
}

test "a type that's declared as C's keeps a method that it's used for" {
  example = """
    import "C"
    import "sort"
    type list C.int
    {sortable("list")}
    func (list) Weight() \{}
    func f() \{ var l list; sort.Sort(l); l.Weight() }
    """

  expect refusal_of(example, "Size")
    == "it would have to reach outside the module, to method Len of package sort, because m.list implements sort.Interface, which code that can't be checked may rely on"

  expect_renamed(example.replace("«Len»", "Len").replace("Weight", "«Weight»"), "Size")
}

// Each of these uses a list as a sort.Interface.
const conversions = `
  sort.Sort(l)
  sort.Sort(&l)
  sort.Sort((l))
  sort.Sort(l + 1)
  sort.Sort(list(3))
  sort.Sort(First)
  v := list(Raw()); sort.Sort(v)
  sort.Sort(struct{ list }{l})
  func(sort.Interface, ...any) {}(l, Raw())
  func(int, ...sort.Interface) {}(Pair())
  _ = sort.Interface(l)
  var _ sort.Interface = l
  _ = func() (int, sort.Interface) { return Pair() }
  i = l
  _, i = Pair()
  i, _ = map[int]list{}[0]
  _ = func() sort.Interface { return l }
  _ = []sort.Interface{l}
  _ = struct{ i sort.Interface }{i: list(1)}
  _ = map[sort.Interface]int{l: 1}
  _ = map[sort.Interface]int{}[l]
  make(chan sort.Interface) <- l
  _ = append([]sort.Interface{}, l)
  _ = append([]sort.Interface{}, list(1))
  delete(map[sort.Interface]int{}, list(1))
  _ = i == l
  _ = list(1) != i
  switch i { case l: }
  switch l { case i: }
  for _, i = range []list{} {}
  Sorted(l)
  Sorted(list(1))
  _ = Sorted[list]
  var _ Box[list]
  list(1).Use(list(2))
  h := (*Holder)(C.f()); h.I = l
  _ = any(list(1)).(sort.Interface)
  `

fn with_conversion(underlying: Str, statement: Str) -> Text {
  """
    import "C"
    import "sort"
    type list {underlying}
    {sortable("list")}
    func (list) Use(sort.Interface) \{}
    const First list = C.EOF
    func Raw() C.int \{ return 1 }
    func Pair() (int, list) \{ return 0, 0 }
    func Sorted[T sort.Interface](T) \{}
    type Box[T sort.Interface] []T
    type Holder struct\{ I sort.Interface }
    func f(l list, i sort.Interface) \{ {statement} }
    """
}

test "however a value becomes an interface, C's types don't hide that it needs the methods" {
  set_time_limit(120s)
  example = with_conversion("C.int", each(conversions.lines()))
  expect refusal_of(example, "Size")?.contains("implements sort.Interface") == true
}

test "nor do they for a Go type, in an expression that depends on C" {
  statement = each(
    `sort.Sort(First)`,
    `v := list(C.f()); sort.Sort(v)`,
    `func(sort.Interface, C.int) {}(l, C.EOF)`,
    `Sorted(list(C.f()))`,
  )

  expect refusal_of(with_conversion("int", statement), "Size")
      ?.contains("implements sort.Interface")
    == true
}

test "a Go type keeps a method that it needs once C's result is converted to it" {
  example = """
    // int count(void) \{ return 0; }
    import "C"
    import "sort"
    type list int
    {sortable("list")}
    func Run() \{ sort.Sort(list(C.count())) }
    """

  expect refusal_of(example, "Size")
    == "it would have to reach outside the module, to method Len of package sort, because m.list implements sort.Interface, which code that can't be checked may rely on"
}

test "a type that only happens to fit an interface can lose its method, even if it's C's" {
  statement = each(
    `_ = l + 1`,
    `var other struct{ sort.Interface }; sort.Sort(other); sort.Sort(i)`,
    `type mode C.int; var other struct{ mode; sort.Interface }; sort.Sort(other)`,
    `var _ any = l; C.f(C.int(l), l + 1, (*C.int)(&l))`,
    `_ = Holder{I: i}; l.Use(nil)`,
  )

  expect_renamed(with_conversion(each("C.int", "int"), statement), "Size")
}

test "a package that doesn't import \"C\" can need a method of C's type" {
  user = "-- p/p.go --\npackage p\nimport (\"m\"; \"sort\")\nfunc f() \{ sort.Sort(m.New()) }"
  example = "import \"C\"\ntype list C.struct_list\n{sortable("list")}\nfunc New() *list \{ return nil }\n{user}"
  expect refusal_of(example, "Size")?.contains("m.list implements sort.Interface") == true
}
