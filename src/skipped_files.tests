// Runs the command on modules with Go files that `go build ./...` skips, such as those in testdata.
import server/scenarios { CommandResult, run_command }
import ./helpers { module_of }
import ./main { demo, patch_of_sum, refusal, sum, with_files }

fn cautions_in(result: CommandResult) -> List<Text> {
  result.stderr.lines().filter_map(line => "{try line.strip_prefix("Check by hand: ")}")
}

test "a name that a demo uses isn't made private" with scenarios {
  with_files("{sum}\n-- _examples/demo/main.go --\n{demo}", () => {
    expect run_command("m a.go:3:6 sum") == refusal(
      "function Sum (a.go:3:6) would become private, but a skipped file mentions it at _examples/demo/main.go:5:25"
    )
  })
}

test "a clash is explained before a mention" with scenarios {
  with_files("{sum}\n\nvar sum int\n-- _demo/main.go --\n{demo}", () => {
    expect run_command("m a.go:3:6 sum")
      == refusal("function Sum (a.go:3:6) would clash with variable sum (a.go:5:5)")
  })
}

test "any other rename leaves a demo as it is, with a warning" with scenarios {
  with_files("{sum}\n-- testdata/demo/main.go --\n{demo}", () => {
    result = run_command("m a.go:3:6 Add")
    expect result.exit_code == 0 and result.stdout == patch_of_sum("Add")
    expect cautions_in(result)
      == ["Sum at testdata/demo/main.go:5:25 is in a skipped file, which doesn't change."]
  })
}

test "a broken file, a comment and a string are no mention" with scenarios {
  skipped = `
    -- testdata/bad.go --
    package bad

    func Sum( {
    -- _examples/demo/main.go --
    package main

    import _ "m"

    // Sum is not called.
    func main() { println("Sum") }
    `

  with_files("{sum}\n{skipped}", () => {
    result = run_command("m a.go:3:6 sum")
    expect result.exit_code == 0 and result.stdout == patch_of_sum("sum")
    expect cautions_in(result).is_empty()
  })
}

// Renames what's at a position in a.go. With a mention, it can't become private, and any other name
// gets one warning more than it would without the other files. The patch is always the same.
fn expect_mention(code: Str, position: Str, others: Str, mention: Str?) {
  with_files(code, () => {
    (to_private, to_exported) = ("m {position} total", "m {position} Total")
    (private_alone, exported_alone) = (run_command(to_private), run_command(to_exported))
    expect private_alone.exit_code == 0
    for file in module_of(others)[2..] { scenarios.write_file("m/{file.path}", file.bytes) }
    (private, exported) = (run_command(to_private), run_command(to_exported))
    if mention is some(place) {
      expect private.exit_code == 1 and private.stderr.ends_with(" at {place}\n")
      expect exported.exit_code == 0 and exported.stdout == exported_alone.stdout
      expect cautions_in(exported)
        == cautions_in(exported_alone)
          + ["Sum at {place} is in a skipped file, which doesn't change."]
    } else {
      expect (private, exported) == (private_alone, exported_alone)
    }
  })
}

test "a skipped file counts unless it's in a nested module or has a dot name" with scenarios {
  folder = each("_x", "testdata", "p/testdata/q", "_x/_y/testdata", "p", ".x", "_x/.y", ".x/_y")
  name = each("_demo.go", "_z/demo_test.go", ".demo.go")
  is_nested = each(false, true)
  others =
    "-- {folder}/{if is_nested { "go.mod" } else { "go.sum" }} --\n-- {folder}/{name} --\n{demo}"
  is_read = not (is_nested or folder.contains(".") or name.starts_with("."))
  place = "{folder}/{name}:5:25"
  expect_mention(sum, "a.go:3:6", others, if is_read { place } else { none })
}

test "a mention needs an import of one of the module's packages, in any form" with scenarios {
  (start, is_importer) = each(
    (`package d; import . "m"`, true),
    (`package d; import other "m/p"`, true),
    ("package d; import `m/_x/util`", true),
    (`package d; import ("fmt"; /* ) */ _ "\x6d")`, true),
    (`import "m"`, true),
    (`package d; import (7; "m"`, true),
    (`package d; func ( {; import "m"`, true),
    (`package m`, false),
    (`package d // import "m"`, false),
    (`package d; import ("m2"; "m/missing"; "m/nested"; "lib")`, false),
    (`package d; import "fmt"; const _ = "m"`, false),
    (`package d; import ("fmt"); const (_ = "m")`, false),
  )

  others = """
    -- p/p_plan9.go --
    package p
    -- _x/util/util.go --
    package util
    -- nested/go.mod --
    -- nested/nested.go --
    package nested
    -- vendor/lib/lib.go --
    package lib
    -- _demo.go --
    {start}
    var _ = Sum
    """

  expect_mention(sum, "a.go:3:6", others, if is_importer { "_demo.go:2:9" } else { none })
}

test "a mention is a whole word in code, for a name that another package could use" with scenarios {
  (code, is_visible) = each(
    ("var (\nSum int)", true),
    ("type T struct\{\nSum int }", true),
    ("type I interface\{\nSum() }", true),
    ("func f(\nSum int) \{}", false),
  )

  (line, column) = each(
    ("var _, _ = x.Sum, Sum", some(14)),
    (`var _ = /* Sum */ '"' + T{Sum: 1}`, some(27)),
    ("/*line other.go:90:1*/ \u{0} } Sum", some(28)),
    ("var _ = Sums + _Sum + éSum + Sum2", none),
    ("var _ = \"\\\" Sum\" + `\nSum` /*\nSum */ // Sum", none),
  )

  place = if is_visible { column.map(at => "_demo.go:2:{at}") } else { none }
  expect_mention(code, "a.go:3:1", "-- _demo.go --\npackage d; import \"m\"\n{line}", place)
}
