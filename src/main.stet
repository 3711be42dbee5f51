// saferename [--docs] [--skip-broken] MODULE FILE:LINE:COLUMN NAME
//
// Prints a patch that renames one identifier throughout a Go module, or explains why it can't.
import cli
import grants
import io
import settings
import system
import ./planner
import ./patch
import ./renames { Refusal }
import ./requests { Request }
import ./sources { Position }

// Prints a patch that gives the identifier at FILE:LINE:COLUMN a new name throughout a Go module.
// MODULE is the folder that has go.mod, and FILE is relative to it.
data Options {
  docs: Bool,         // also rename it in its own comments, in links and in examples' names
  skip_broken: Bool,  // leave out the packages and tests that don't compile
  module: cli.File,
  position: Text,
  name: Text,
}

Options is cli.Cli {
  module as "MODULE", position as "FILE:LINE:COLUMN", name as "NAME"
}

// **A refusal changes nothing.** No file is ever written, and a patch is only printed for a plan.
claim never uses files except [files.read]
claim never uses programs

claim never uses Stdout except [io.write_stdout, cli.read, cli.report]  // Those two print help.

// **The patch is the plan's,** for the module, the position and the name on the command line.
claim before io.write_stdout(bytes) {
  any cli.read<Options>(_, _, _, _, _) returned options {
    any sources.read_module(folder) returned files {
      any planner.plan(_, _, _) returned outcome {
        folder == options.module.path()
          and outcome.plan.before.files == files
          and Position.parse(options.position) == some(outcome.plan.request.position)
          and outcome.plan.request.name == options.name
          and outcome.plan.request.with_docs == options.docs
          and outcome.plan.request.skips_broken == options.skip_broken
          and patch.changes_files(bytes, files, outcome.plan.after.files)
      }
    }
  }
}

fn run(module: Path, request: Request) {
  claim if fails Refusal(_) { io.write_stdout never called }
  claim never uses Stdout except [io.write_stdout]

  goroot = grants.readable(settings.path("GOROOT") else "/usr/local/go")
  outcome = planner.plan(sources.read_module(module), request, goroot)
  io.write_stdout(outcome.plan.patch()) catch error { fail LostOutput { error } }
  for line in outcome.summary { Log.line(system.unquoted_line(line)) }
}

data LostOutput { error: io.Error }

fn main() -> u8 {
  claim io.write_stdout.calls.size <= 1
  claim if planner.plan failed Refusal(_) { result == 1 and io.write_stdout never called }
  claim if planner.plan called { (result == 0) == (io.write_stdout returned _) }

  options = cli.read<Options>("saferename") catch e { return cli.report(e) }
  position = Position.parse(options.position)
    else return cli.report(cli.invalid("saferename", "a position looks like shapes/circle.go:12:6"))

  request = Request {
    position,
    name: options.name,
    with_docs: options.docs,
    skips_broken: options.skip_broken,
  }

  run(options.module.path(), request) catch failure {
    return match failure {
      Refusal(refusal) =>
        io.report(1, "saferename: refused: {system.unquoted_line(refusal.reason)}")
      io.Error(error) => io.report(2, "saferename: {error}")
      settings.Invalid(setting) => settings.report(setting)
      NoAnswer(_) => io.report(3, "saferename: Go's type checker didn't answer")
      LostOutput(lost) => io.report(3, "saferename: the patch is incomplete: {lost.error}")
    }
  }

  0
}
