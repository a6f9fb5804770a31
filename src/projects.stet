// Finds where a file really is, and which project it belongs to.
import file_details
import io
import system
import unix { Process }

// A folder is the root of a project if it holds one of these that counts.
const markers: List<Text> = [".git", ".hg", ".jj", ".svn", ".handoff-root"]

const everyone_may_write = 0o002

// Both paths are absolute and have no links, so each file and each project has one spelling.
pub data Location { path: Text, root: Text }

// Finds projects, and remembers which folders it has already looked in.
pub type Finder { is_root: Map<Text, Bool> }

pub fn Finder.new() -> Finder {
  claim result.is_root.is_empty()

  Finder { is_root: Map() }
}

// Whether `roots` has each folder in which this call found a marker, and none in which it didn't.
spec fn disk_agrees(roots: Set<Text>) -> Bool {
  every has_marker(folder) returned is_marked { is_marked == roots.has(folder) }
}

// The same, of the folders that earlier calls looked in.
spec fn Finder.agrees(self, roots: Set<Text>) -> Bool {
  every folder, is_marked in @is_root { is_marked == roots.has(folder) }
}

// Whether `folder` is `path` itself or a folder above it, other than /.
spec fn encloses(folder: Str, path: Str) -> Bool {
  ends_a_name(path, folder.size) and folder.bytes == path.bytes[..folder.size]
}

// Whether `root` is the nearest of `roots` that encloses `path`, or is / if none does.
spec fn is_nearest(root: Str, path: Str, roots: Set<Text>) -> Bool {
  if roots.has(root) and encloses(root, path) {
    every other in roots {
      if encloses(other, path) { other.size <= root.size }
    }
  } else {
    root == "/" and every other in roots { not encloses(other, path) }
  }
}

// Reads a relative `file` from the working folder. The file needn't exist, but its folder has to.
pub fn Finder.locate(edit self, file: Path) -> Location {
  claim if succeeds {
    any real_path_of(asked) returned real { asked == file and real == result.path }
  }

  // Whichever folders have markers, the root is the nearest of them, unless they change meanwhile.
  claim every roots: Set<Text> {
    if succeeds and (old self).agrees(roots) and disk_agrees(roots) {
      is_nearest(result.root, result.path, roots)
    }
  }

  // What's remembered for the next file is right too.
  claim every roots: Set<Text> {
    if (old self).agrees(roots) and disk_agrees(roots) { @agrees(roots) }
  }

  // A folder that can't be searched isn't passed over, and nothing else makes a file fail.
  claim if succeeds { has_marker never failed }
  claim if fails { real_path_of failed _ or has_marker failed _ }

  path = real_path_of(file)
  folders = enclosing_paths(path)
  for at, folder in folders {
    invariant every roots: Set<Text> {
      if (old self).agrees(roots) and disk_agrees(roots) {
        @agrees(roots) and every nearer in folders[..at] { not roots.has(nearer) }
      }
    }

    if @is_root.get_or_insert_by(folder, () => has_marker(folder)) {
      return Location { path, root: folder }
    }
  }

  Location { path, root: "/" }
}

fn has_marker(folder: Str) -> Bool {
  claim if succeeds {
    file_details.metadata never failed and result == (may_mark returned true)
  }

  // A marker is judged by its own owner, even if it's a link.
  claim before file_details.metadata(_, follows_link) { not follows_link }
  claim before may_mark(user, marked) {
    last file_details.metadata returned some(marker) and marker.user == user and marked == folder
  }

  markers.any(name => {
    file_details.metadata(system.any_path("{folder}/{name}"), false) is some(marker)
      and may_mark(marker.user, folder)
  })
}

// Whether a marker of this user's counts in this folder.
fn may_mark(user: Int, folder: Str) -> Bool {
  // A stranger can't make a project of a folder like /tmp, and a shared checkout is still one.
  claim if succeeds {
    if last file_details.metadata returned some(found) {
      is_stranger = user != found.user and not (Process.user returned user)
      result != (is_stranger and (found.mode & 0o002) != 0)
    } else {
      not result
    }
  }

  details = file_details.metadata(system.any_path(folder), false) else return false
  user == Process.user() or user == details.user or (details.mode & everyone_may_write) == 0
}

// Whether the first `size` bytes of `path` are whole names, as /a is of /a/b and isn't of /ab.
spec fn ends_a_name(path: Str, size: Int) -> Bool {
  0 < size <= path.size and (size == path.size or path.bytes[size] == '/')
}

// Returns an absolute path and each folder above it but /, with the nearest first.
fn enclosing_paths(path: Str) -> List<Text> {
  // Each of them encloses the path.
  claim every folder in result { encloses(folder, path) }

  // None is left out.
  claim every size in 0..=path.size {
    if ends_a_name(path, size) {
      any folder in result { folder.size == size }
    }
  }

  // A nearer one always comes before a farther one.
  claim every far in 0..result.size {
    every near in 0..far { result[near].size > result[far].size }
  }

  var folders = List<Text>()
  for size in reverse 1..path.size + 1 {
    if size == path.size or path[size] == '/' { folders.push(path[..size]) }
  }

  folders
}

// Like `io.real_path`, but also for a file that's about to be made, or a link to one.
fn real_path_of(file: Path) -> Text {
  io.real_path(file) catch e {
    // "new/" and "new/.." aren't new files, but need a folder that's missing.
    (folder, name) = split_path(file.display())
    if e.reason is not :missing or name is "" | "." | ".." { fail e }

    // A loop of links fails for another reason than :missing, so this ends.
    target = target_of(file) else return in_real_folder(file.display())
    real_path_of(system.any_path(if target.starts_with("/") { target } else { folder + target }))
  }
}

// Returns none if `file` isn't a link. It looks only once, since a file may come or go at any time.
fn target_of(file: Path) -> Text? {
  target = file_details.link_target(file) catch io.Error { reason: :missing | :invalid, .. } {
    return none
  }

  system.decode_file_name(target)
}

// Resolves the folder of `path`, and keeps its last name as it is.
pub fn in_real_folder(path: Str) -> Text {
  (folder, name) = split_path(path)
  real_folder = io.real_path(system.any_path(folder))
  "{real_folder.trim_suffix("/")}/{name}"
}

// Returns the folder, with its final slash, and the last name.
fn split_path(path: Str) -> (Text, Text) {
  slash = path.find_last('/') else return ("./", path)
  (path[..slash + 1], path[slash + 1..])
}
