// The command line.
import cli
import exec
import io
import settings
import system
import ./arguments { Reading, Wanted }
import ./launch
import ./origins { Origin }
import ./owner
import ./projects

// Hands files to the running copy of an application for their project.
type Handoff =
  | open(files: List<cli.File>, Open)  // open files, or with none, the working folder
  | root(file: cli.File)               // print the root of a file's project
  | own(root: cli.File, Own)           // be a project's owner, which `open` starts for you

data Open {
  app: cli.Setting,   // the application, as a path or a name in PATH
  goto: Bool,         // read FILE:LINE[:COLUMN] and +LINE[:COLUMN] FILE as places
  wait: Bool,         // return only when the files have been closed
  timeout: Timeout?,  // fail if a file hasn't been accepted in this time
}

type Timeout = Duration where it > 0s, "has to be above 0s"

data Own { app: cli.Setting }

Handoff is cli.Cli

Open is cli.Cli {
  app as "--app PROGRAM", goto as "-g --goto", wait as "-w --wait", timeout as "--timeout DURATION"
}

Own is cli.Cli { app as "--app PROGRAM" }

// Returns the folder that holds the mailboxes.
fn home_folder() -> Path {
  home = settings.path("HANDOFF_DIR")
    else settings.path("XDG_RUNTIME_DIR/handoff")
    else settings.path("HOME/.local/state/handoff")
    else fail settings.invalid("HANDOFF_DIR", "it's needed if HOME isn't set")

  // Launches in different working folders would never meet.
  if not home.display().starts_with("/") {
    fail settings.invalid("HANDOFF_DIR", "the mailboxes need an absolute path, and not {home}")
  }

  home
}

fn read_files(files: [cli.File], has_places: Bool) -> Reading {
  if files.is_empty() { return Reading { wanted: [Wanted { file: "." }] } }
  if has_places {
    return arguments.read_with_goto(files.map(file => file.text()))
  }

  arguments.read_plain(files)
}

fn open(files: [cli.File], options: Open) -> u8 {
  program = exec.which(options.app.setting())
    else return io.report(2, "handoff: {options.app.text()} isn't a program that can be run")

  // A link to the program is left alone, since vi and view may be one file and two applications.
  app = projects.in_real_folder(program.display())
  launch_options = launch.Options {
    home: home_folder(),
    app,
    waits_for_close: options.wait,
    timeout: options.timeout else forever,
  }

  reading = read_files(files, options.goto) catch e {
    return io.report(2, "handoff: {e.argument}: a file has to follow it")
  }

  for failure in reading.failures { Log.line(failure) }
  is_ok = launch.open_files(launch_options, reading.wanted)
  if is_ok and reading.failures.is_empty() { 0 } else { 1 }
}

fn print_root(file: cli.File) -> u8 {
  var finder = projects.Finder.new()
  location = finder.locate(arguments.path_of(file)) catch e {
    return io.report(1, Origin.of_plain(file.text()).failure("{e}"))
  }

  io.write_stdout(concat([system.raw_name_bytes(location.root), "\n"]))
  0
}

fn run(command: Handoff) -> u8 {
  match command {
    :open(files, options) => open(files, options)
    :root(file) => print_root(file)
    :own(root, options) => owner.own(home_folder(), options.app.setting(), root.path())
  }
}

pub fn main() -> u8 {
  command = cli.read<Handoff>("handoff") catch e { return cli.report(e) }
  run(command) catch e {
    io.report(if e is settings.Invalid(_) { 2 } else { 1 }, "handoff: {e}")
  }
}
