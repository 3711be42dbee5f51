"""What the scripts here share: Go's settings, and ways to write a module, run the built program
and apply its patch. Each script starts in an empty folder, with the program's path in $PROGRAM."""
import os
import pathlib
import re
import subprocess
import types

os.environ.update(GOCACHE=os.path.abspath("cache"), GOFLAGS="-buildvcs=false", GOPROXY="off")
os.environ["GOROOT"] = subprocess.check_output(["go", "env", "GOROOT"], text=True).strip()


class Module:
    """A folder with a go.mod. Commands run there, and paths start there."""

    def __init__(self, folder, files=None, path="demo", go_version="1.22"):
        self.folder = pathlib.Path(folder)
        self.write({"go.mod": f"module {path}\n\ngo {go_version}\n", **(files or {})})

    def write(self, files):
        for path, contents in files.items():
            file = self.folder / path
            file.parent.mkdir(parents=True, exist_ok=True)
            file.write_bytes(contents if isinstance(contents, bytes) else contents.encode())

    def read(self, path):
        return (self.folder / path).read_bytes().decode()

    def run(self, *command, stdin=b"", check=True, **settings):
        """Returns its code, stdout and stderr. Its bytes are kept, even if they aren't UTF-8."""
        done = subprocess.run(command, cwd=self.folder, env=os.environ | settings, input=stdin, capture_output=True)
        result = types.SimpleNamespace(code=done.returncode, stdout=os.fsdecode(done.stdout), stderr=os.fsdecode(done.stderr))
        assert not check or result.code == 0, f"{command} exited with {result.code}:\n{result.stderr}"
        return result

    def go(self, *arguments, **options):
        return self.run("go", *arguments, **options)

    def plan(self, position, name, *options, check=True):
        """Runs the built program, and leaves the patch in the result's stdout."""
        return self.run(os.environ["PROGRAM"], *options, ".", position, name, check=check)

    def apply(self, patch, tool=("patch", "-s", "--binary", "-p1")):
        self.run(*tool, stdin=os.fsencode(patch))

    def rename(self, position, name, *options):
        result = self.plan(position, name, *options)
        self.apply(result.stdout)
        return result

    def expect_refused(self, position, name, *options, reason):
        result = self.plan(position, name, *options, check=False)
        assert (result.code, result.stdout) == (1, "") and reason in result.stderr, (position, name, result)


def changed_files(patch):
    return set(re.findall(r"(?m)^--- a/(.*)", patch))
