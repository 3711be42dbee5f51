// Finds the files that a module's assembly includes, since they can name its declarations too.
import io
import system
import ./sources { Source }

// The assembler runs in a package's folder, and every #include starts there, even one in a header.
data Include { folder: Text, path: Text }

pub fn included_by(files: [Source], module: io.Folder) -> List<Source> {
  assembly = files.filter(file => file.path.ends_with(".s"))
  var waiting = assembly.flat_map(file => includes_in(file.bytes, file.folder()))
  var seen = Set<Include>(), paths = Set.of(files.map(file => file.path)), headers = List<Source>()
  while waiting.pop() is some(include) {
    if seen.has(include) { continue }
    seen.add(include)

    // Go supplies those that the module doesn't have, such as textflag.h.
    stat = module.stat(include.path) else continue
    if stat.kind == :folder { continue }
    bytes = module.read(include.path)
    waiting.append(includes_in(bytes, include.folder))
    if not paths.has(include.path) { headers.push(Source { path: include.path, bytes }) }
    paths.add(include.path)
  }

  headers
}

fn includes_in(assembly: [u8], folder: Str) -> List<Include> {
  assembly.split('\n').filter_map(line => {
    operand = try (try line.trim().strip_prefix("#")).trim().strip_prefix("include")
    name = (try operand.trim().strip_prefix("\"")).cut('"').0
    Include { folder, path: try path_in_module("{folder}/{system.decode_file_name(name)}") }
  })
}

// Resolves each . and .. in a path. It's none if that leaves the module.
fn path_in_module(path: Str) -> Text? {
  var names = List<Str>()
  for name in path.split('/') {
    match name {
      "" | "." => {}
      ".." => _ = try names.pop()
      else => names.push(name)
    }
  }

  names.join("/")
}
