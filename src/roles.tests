import ./helpers { expect_renamed, refusal_of }

fn function_in(path: Str, package: Str, name: Str) -> Text {
  "-- p/{path} --\npackage {package}\nfunc «{name}»() \{}"
}

test "init and main keep their jobs" {
  expect refusal_of(function_in("p.go", "p", "init"), "setup")
    == "function init (p/p.go:2:6) would no longer be an initializer"

  expect refusal_of(function_in("p.go", "p", "setup"), "init")
    == "function setup (p/p.go:2:6) would become an initializer"

  expect refusal_of(function_in("p.go", "main", "main"), "run")
    == "function main (p/p.go:2:6) would no longer be the program's entry point"
}

test "a test stays a test" {
  expect refusal_of(
    function_in("p_test.go", "p", "TestSum"),
    each("checkSum", "Testsum", "TestMain", "FuzzSum"),
  ) == "function TestSum (p/p_test.go:2:6) would no longer be a test"

  expect refusal_of(function_in("p_test.go", "p", "demo"), "Example")
    == "function demo (p/p_test.go:2:6) would become an example"

  expect_renamed(function_in("p_test.go", "p", "TestSum"), each("TestTotal", "Test_total", "Test"))
}

test "a benchmark and a fuzz test stay what they are" {
  expect refusal_of(function_in("p_test.go", "p", "BenchmarkSum"), "timeSum")
    == "function BenchmarkSum (p/p_test.go:2:6) would no longer be a benchmark"

  expect refusal_of(function_in("p_test.go", "p", "FuzzSum"), "trySum")
    == "function FuzzSum (p/p_test.go:2:6) would no longer be a fuzz test"
}

test "those names are ordinary anywhere else" {
  expect_renamed(function_in("p.go", "p", each("main", "TestSum")), "run")
  expect_renamed(`type T int; func (T) «setup»() {}`, "init")
}
