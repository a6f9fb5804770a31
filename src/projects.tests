import system { FakeDisk }
import unix { FakeProcess, Process }

// The working folder is /here.
fn disk() -> FakeDisk {
  var fake = FakeDisk.new()
  for path in [
    "/here/app/.git/HEAD",
    "/here/app/src/a.c",
    "/here/app/vendor/lib/.git",
    "/here/app/vendor/lib/b.c",
    "/here/app/vendor/library/c.c",
    "/here/loose/d.txt",
  ] {
    fake.files[path] = []
  }

  fake
}

with Fs, Disk, FileInfo, FileControl = disk(), Process = FakeProcess.new()

fn locate(file: Path) -> Location {
  var finder = Finder.new()
  finder.locate(file)
}

expect enclosing_paths("/a/é/c") == ["/a/é/c", "/a/é", "/a"]

test "a file belongs to the nearest project above it" {
  expect locate("app/src/a.c") == Location { path: "/here/app/src/a.c", root: "/here/app" }
  expect locate("app/vendor/lib/b.c").root == "/here/app/vendor/lib"
  expect locate("app/vendor/library/c.c").root == "/here/app"
  expect locate("app/.git/HEAD").root == "/here/app"
}

test "each marker makes a root" {
  marker = each(".git", ".hg", ".jj", ".svn", ".handoff-root")
  Fs.files["/here/loose/{marker}"] = []
  expect locate("loose/d.txt").root == "/here/loose"
}

test "a folder can be its own root, and what's in no project has the root /" {
  expect locate("app/") == Location { path: "/here/app", root: "/here/app" }
  expect locate("loose/d.txt").root == "/"
  expect locate("/") == Location { path: "/", root: "/" }
}

test "links and .. are resolved before the root is found" {
  file_details.make_symlink("../app/vendor/lib", "loose/lib")
  expect locate("loose/lib/b.c") == locate("app/vendor/lib/b.c")
  expect locate("loose/lib/../library/c.c") == locate("app/vendor/library/c.c")
  expect locate("app/../loose/d.txt").root == "/"
}

test "a file needn't exist yet, but its folder has to" {
  expect locate("app/new.c") == Location { path: "/here/app/new.c", root: "/here/app" }
  expect locate("new.c").path == "/here/new.c"
  expect locate("/new.c").path == "/new.c"
  expect locate("app/nowhere/new.c") fails io.Error { reason: :missing, .. }
  expect locate("app/nowhere/") fails io.Error { reason: :missing, .. }
  expect locate("app/src/a.c/new.c") fails io.Error { reason: :not_folder, .. }
}

test "a link to a new file goes where that file will be, and a loop of links fails" {
  file_details.make_symlink("../app/new.c", "loose/new")
  expect locate("loose/new") == locate("app/new.c")

  file_details.make_symlink("/here/loose/new", "app/src/far")
  expect locate("app/src/far") == locate("app/new.c")

  file_details.make_symlink("loop", "loose/loop")
  expect locate("loose/loop") fails io.Error { .. }
}

// Each folder is listed with those that enclose it, from the nearest. /t/a doesn't enclose /t/ab.
table Place | enclosing: List<Text> {
  top       | ["/t"]
  a         | ["/t/a", "/t"]
  ab        | ["/t/ab", "/t"]
  a_a       | ["/t/a/a", "/t/a", "/t"]
  a_a_b     | ["/t/a/a/b", "/t/a/a", "/t/a", "/t"]
}

test "one finder gives each file its nearest root, in any order" (marked: [Place], asked: [Place]) {
  for place in Place.all { Fs.files["{place.enclosing[0]}/file"] = [] }
  roots = marked.map(place => place.enclosing[0])
  for root in roots { Fs.files["{root}/.git"] = [] }

  var finder = Finder.new()
  for place in asked {
    path = "{place.enclosing[0]}/file"
    root = place.enclosing.first_where(folder => roots.has(folder)) else "/"
    expect finder.locate(system.any_path(path)) == Location { path, root }
  }
}

table User  | id: Int {
  superuser | 0
  me        | 1000
  colleague | 1001
  stranger  | 1002
}

type Shape = file | folder | link_to_mine | link_to_strangers | broken_link | looping_link

fn plant(marker: Path, shape: Shape, user: User) {
  match shape {
    :file => io.save(marker, "")
    :folder => io.make_folders(marker)
    :link_to_mine => file_details.make_symlink("/here/app/src/a.c", marker)
    :link_to_strangers => file_details.make_symlink("/here/loose/d.txt", marker)
    :broken_link => file_details.make_symlink("nothing", marker)
    :looping_link => file_details.make_symlink(".git", marker)
  }

  file_details.chown(marker, user.id, none)
}

test "only I and its owner can make a project of a folder that everyone may write to" {
  Process.own_user = User.me.id
  file_details.chown("app/src/a.c", User.me.id, none)
  file_details.chown("loose/d.txt", User.stranger.id, none)

  (mode, is_public) = each((0o755, false), (0o1775, false), (0o777, true), (0o1733, true))
  host = each(User.superuser, :me, :colleague)
  io.make_folders("app/drop")
  file_details.chmod("app/drop", mode)
  file_details.chown("app/drop", host.id, none)

  var makers: List<User> = [each(User.all)]
  plant("app/drop/.git", each(Shape.all), makers[0])
  if each(true, false) {
    makers.push(each(User.me, :stranger))
    plant("app/drop/.handoff-root", :file, makers[1])
  }

  is_project = not is_public or makers.has(:me) or makers.has(host)
  expect locate("app/drop/x").root == if is_project { "/here/app/drop" } else { "/here/app" }
}
