// Runs the command with --docs. The finer points are in comments.tests and docs.tests.
import server/scenarios { run_command }
import ./main { expect_patch, patch_of_sum, refusal, with_files }

test "--docs counts the words that it changes in comments" with scenarios {
  patch = `
    --- a/a.go
    +++ b/a.go
    @@ -1,2 +1,2 @@
     package m
    -var size int // size is a size.
    +var length int // length is a size.

    `

  expect_patch("var size int // size is a size.", "--docs m a.go:2:5 length", patch, [
    "Changes 1 word in comments.",
    "Check by hand: size at a.go:2:27 stays as it is in a comment.",
  ])
}

test "--docs follows a type into its comment and the links to it" with scenarios {
  files = `

    // A Store keeps things. Get one from NewStore.
    // The zero Store is empty, as [Store.Len] shows.
    type Store struct{ n int }

    // NewStore returns a [*Store]. Store it, or keep a map[Store]int.
    func NewStore() *Store { return nil }

    // Len counts.
    func (s Store) Len() int { return s.n }
    -- b/b.go --
    package b

    import db "m"

    // Store wraps a [db.Store], also known as [m.Store]. See [Store].
    type Store struct{ inner db.Store }
    `

  patch = `
    --- a/a.go
    +++ b/a.go
    @@ -1,11 +1,11 @@
     package m

    -// A Store keeps things. Get one from NewStore.
    -// The zero Store is empty, as [Store.Len] shows.
    -type Store struct{ n int }
    +// A Vault keeps things. Get one from NewStore.
    +// The zero Vault is empty, as [Vault.Len] shows.
    +type Vault struct{ n int }

    -// NewStore returns a [*Store]. Store it, or keep a map[Store]int.
    -func NewStore() *Store { return nil }
    +// NewStore returns a [*Vault]. Store it, or keep a map[Store]int.
    +func NewStore() *Vault { return nil }

     // Len counts.
    -func (s Store) Len() int { return s.n }
    +func (s Vault) Len() int { return s.n }
    --- a/b/b.go
    +++ b/b/b.go
    @@ -2,5 +2,5 @@

     import db "m"

    -// Store wraps a [db.Store], also known as [m.Store]. See [Store].
    -type Store struct{ inner db.Store }
    +// Store wraps a [db.Vault], also known as [m.Vault]. See [Store].
    +type Store struct{ inner db.Vault }

    `

  expect_patch(files, "--docs m a.go:5:6 Vault", patch, ["Changes 6 words in comments."])
}

test "--docs leaves an English word, with a warning" with scenarios {
  files = `

    type node struct {
    	// list is the list that holds this node.
    	list *int
    }

    // first reads [node.list], the list of a node.
    func first(n node) *int { return n.list }
    `

  patch = `
    --- a/a.go
    +++ b/a.go
    @@ -1,9 +1,9 @@
     package m

     type node struct {
    -	// list is the list that holds this node.
    -	list *int
    +	// owner is the list that holds this node.
    +	owner *int
     }

    -// first reads [node.list], the list of a node.
    -func first(n node) *int { return n.list }
    +// first reads [node.owner], the list of a node.
    +func first(n node) *int { return n.owner }

    `

  expect_patch(files, "--docs m a.go:5:2 owner", patch, [
    "Changes 2 words in comments.",
    "Check by hand: list at a.go:4:17 stays as it is in a comment.",
  ])
}

test "--docs leaves a directive and a skipped file, but not another platform's" with scenarios {
  files = `

    // Color is a paint. The zero Color is black.
    //
    //go:generate stringer -type Color
    type Color int
    -- a_windows.go --
    package m

    // Accent is the desktop's [Color].
    var Accent Color
    -- testdata/old.go --
    package old

    // See [m.Color].
    `

  patch = `
    --- a/a.go
    +++ b/a.go
    @@ -1,6 +1,6 @@
     package m

    -// Color is a paint. The zero Color is black.
    +// Hue is a paint. The zero Hue is black.
     //
     //go:generate stringer -type Color
    -type Color int
    +type Hue int
    --- a/a_windows.go
    +++ b/a_windows.go
    @@ -1,4 +1,4 @@
     package m

    -// Accent is the desktop's [Color].
    -var Accent Color
    +// Accent is the desktop's [Hue].
    +var Accent Hue

    `

  expect_patch(files, "--docs m a.go:6:6 Hue", patch, [
    "Changes 3 words in comments.",
    "Check by hand: Color at a.go:5:30 stays as it is in a comment.",
  ])
}

test "--docs makes a name private despite a link from another package" with scenarios {
  files = `

    // Sum adds. See [Sum].
    func Sum(a, b int) int { return a + b }

    const Zero = 0
    -- b/b.go --
    package b

    import "m"

    // Start is a first value for [m.Sum].
    const Start = m.Zero
    `

  patch = `
    --- a/a.go
    +++ b/a.go
    @@ -1,6 +1,6 @@
     package m

    -// Sum adds. See [Sum].
    -func Sum(a, b int) int { return a + b }
    +// sum adds. See [sum].
    +func sum(a, b int) int { return a + b }

     const Zero = 0

    `

  expect_patch(files, "--docs m a.go:4:6 sum", patch, [
    "Changes 2 words in comments.",
    "Check by hand: Sum at b/b.go:5:34 stays as it is in a link from another package.",
  ])
}

test "--docs follows tied methods and their example, but not its output" with scenarios {
  files = `

    type Shape interface {
    	Area() int // Area is never negative.
    }

    type Square struct{}

    // Area implements [Shape.Area], unlike [Plot.Area].
    func (Square) Area() int { return 1 }

    type Plot struct{}

    // Area names a district.
    func (Plot) Area() string { return "" }
    -- a_test.go --
    package m

    import "fmt"

    // ExampleSquare_Area_unit prints one.
    func ExampleSquare_Area_unit() {
    	fmt.Println("[Square.Area] is", Square{}.Area())
    	// Output: [Square.Area] is 1
    }

    func ExamplePlot_Area() {}
    `

  patch = `
    --- a/a.go
    +++ b/a.go
    @@ -1,13 +1,13 @@
     package m

     type Shape interface {
    -	Area() int // Area is never negative.
    +	Size() int // Size is never negative.
     }

     type Square struct{}

    -// Area implements [Shape.Area], unlike [Plot.Area].
    -func (Square) Area() int { return 1 }
    +// Size implements [Shape.Size], unlike [Plot.Area].
    +func (Square) Size() int { return 1 }

     type Plot struct{}

    --- a/a_test.go
    +++ b/a_test.go
    @@ -2,9 +2,9 @@

     import "fmt"

    -// ExampleSquare_Area_unit prints one.
    -func ExampleSquare_Area_unit() {
    -	fmt.Println("[Square.Area] is", Square{}.Area())
    +// ExampleSquare_Size_unit prints one.
    +func ExampleSquare_Size_unit() {
    +	fmt.Println("[Square.Area] is", Square{}.Size())
     	// Output: [Square.Area] is 1
     }


    `

  expect_patch(files, "--docs m a.go:4:2 Size", patch, [
    "Also renames method Area (a.go:10:15), because m.Square implements m.Shape.",
    "Also renames function ExampleSquare_Area_unit (a_test.go:6:6) to ExampleSquare_Size_unit, because it's named after what's renamed.",
    "Changes 4 words in comments.",
    "Check by hand: reflection, as in JSON and templates, may know it by its old name.",
    "Check by hand: function ExamplePlot_Area (a_test.go:11:6) may be named after it.",
  ])
}

test "--docs follows a promoted method, and leaves the type of the same name" with scenarios {
  files = `

    type Kind int

    type Value struct{}

    // Kind returns v's Kind. See [Kind] and [Box.Kind].
    func (v Value) Kind() Kind { return 0 }

    type Box struct{ Value }
    -- a_test.go --
    package m_test

    import _ "m"

    func ExampleBox_Kind() {}

    func ExampleKind() {}
    `

  patch = `
    --- a/a.go
    +++ b/a.go
    @@ -4,7 +4,7 @@

     type Value struct{}

    -// Kind returns v's Kind. See [Kind] and [Box.Kind].
    -func (v Value) Kind() Kind { return 0 }
    +// Sort returns v's Kind. See [Kind] and [Box.Sort].
    +func (v Value) Sort() Kind { return 0 }

     type Box struct{ Value }
    --- a/a_test.go
    +++ b/a_test.go
    @@ -2,6 +2,6 @@

     import _ "m"

    -func ExampleBox_Kind() {}
    +func ExampleBox_Sort() {}

     func ExampleKind() {}

    `

  expect_patch(files, "--docs m a.go:8:16 Sort", patch, [
    "Also renames function ExampleBox_Kind (a_test.go:5:6) to ExampleBox_Sort, because it's named after what's renamed.",
    "Changes 2 words in comments.",
    "Check by hand: reflection, as in JSON and templates, may know it by its old name.",
    "Check by hand: function ExampleKind (a_test.go:7:6) may be named after it.",
    "Check by hand: Kind at a.go:7:21 stays as it is in a comment.",
  ])
}

test "--docs doesn't make an example's subject private" with scenarios {
  files = `

    // Sum adds.
    func Sum(a, b int) int { return a + b }
    -- a_test.go --
    package m

    import "fmt"

    func ExampleSum() {
    	fmt.Println(Sum(1, 2))
    	// Output: 3
    }
    `

  with_files(files, () => {
    expect run_command("--docs m a.go:4:6 sum") == refusal(
      "function ExampleSum (a_test.go:5:6) can't follow: no example can be named after a private name"
    )
  })
}

test "--docs refuses if an example's new name is taken" with scenarios {
  files = `

    // Sum adds.
    func Sum(a, b int) int { return a + b }

    var ExampleAdd = "1 + 2"
    -- a_test.go --
    package m

    func ExampleSum() { Sum(1, 2) }
    `

  with_files(files, () => {
    expect run_command("--docs m a.go:4:6 Add") == refusal(
      "function ExampleSum (a_test.go:3:6) can't follow: function ExampleSum (a_test.go:3:6) would clash with variable ExampleAdd (a.go:6:5)"
    )
  })
}

test "--docs follows an example in another folder, unless that has its subject" with scenarios {
  files = `

    func Sum(a, b int) int { return a + b }
    -- demo/demo_test.go --
    package demo

    import (
    	"fmt"
    	"m"
    )

    func ExampleSum() {
    	fmt.Println(m.Sum(1, 2))
    	// Output: 3
    }
    -- own/own.go --
    package own

    func Sum() {}
    -- own/own_test.go --
    package own

    import _ "m"

    func ExampleSum() { Sum() }
    `

  patch = `
    --- a/demo/demo_test.go
    +++ b/demo/demo_test.go
    @@ -5,7 +5,7 @@
     	"m"
     )

    -func ExampleSum() {
    -	fmt.Println(m.Sum(1, 2))
    +func ExampleAdd() {
    +	fmt.Println(m.Add(1, 2))
     	// Output: 3
     }

    `

  expect_patch(files, "--docs m a.go:3:6 Add", patch_of_sum("Add") + patch, [
    "Also renames function ExampleSum (demo/demo_test.go:8:6) to ExampleAdd, because it's named after what's renamed.",
    "Changes 0 words in comments.",
    "Check by hand: function ExampleSum (own/own_test.go:5:6) may be named after it.",
  ])
}
