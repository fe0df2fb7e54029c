// Finds and opens a model's meshes, in the folder that --meshes names.
import cores
import io
import system
import ./meshes { Hull }
import ./model { Library, MeshFile }
import ./stl

// Fails unless there's such a folder.
pub fn confirm(folder: Path) {
  found = io.stat(folder) else fail io.error(folder, :missing)
  if found.kind != :folder { fail io.error(folder, :not_folder) }
}

pub fn load(folder: Path, filenames: [Text]) -> Library {
  files = cores.map(filenames, filename => open(folder, filename))
  Frozen.of(Map.of_pairs(List.filled_by(files.size, at => (filenames[at], files[at]))))
}

fn open(folder: Path, filename: Str) -> MeshFile {
  path = find(folder, filename) else return :missing
  if not filename.lower_ascii().ends_with(".stl") { return :unmeasured }
  file_of(io.read(path) catch _ { return :bad })
}

pub fn file_of(contents: [u8]) -> MeshFile {
  points = stl.points(contents) else return :bad
  if Hull.of(points) is some(hull) { :hull(Frozen.of(hull)) } else { :unmeasured }
}

// A path from `inside` can't leave the folder, even by a link. An ending that would, or that the
// system refuses for any other reason, isn't a file in the folder.
fn find(folder: Path, filename: Str) -> Path? {
  for ending in endings(filename) {
    path = folder.inside(system.decode_file_name(ending.bytes)) else continue
    found = io.stat(path) catch _ { continue }
    if found?.kind == :file { return path }
  }

  none
}

// Returns the endings that have no "..", the longest first. As in any path, a doubled slash or a
// "." changes nothing, except at the end, where it names a folder.
fn endings(filename: Str) -> List<Text> {
  names = filename.split_in(ascii_set("/\\")).list()
  if names[names.size - 1] is "" | "." { return [] }
  start = if names.find_last("..") is some(at) { at + 1 } else { 0 }
  kept = names[start..].filter(name => name is not "" | ".")
  List.filled_by(kept.size, at => kept[at..].join("/"))
}

test endings {
  "package://bot/leg.stl" => ["package:/bot/leg.stl", "bot/leg.stl", "leg.stl"]
  `C:\cad\leg.stl`        => ["C:/cad/leg.stl", "cad/leg.stl", "leg.stl"]
  "/a/../b//./leg..stl"   => ["b/leg..stl", "leg..stl"]
  "leg.stl/"              => []
  "leg.stl/.."            => []
  ""                      => []
}
