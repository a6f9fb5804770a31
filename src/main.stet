// The command line.
import cli
import exec
import io
import settings
import system
import ./launch
import ./owner
import ./projects

// Hands files to the running copy of an application for their project.
type Handoff =
  | open(files: List<cli.File>, Open)  // open files, or with none, the working folder
  | root(file: cli.File)               // print the root of a file's project
  | own(root: cli.File, Own)           // be a project's owner, which `open` starts for you

data Open {
  app: cli.Setting,   // the application, as a path or a name in PATH
  wait: Bool,         // return only when the files have been closed
  timeout: Timeout?,  // fail if a file hasn't been accepted in this time
}

type Timeout = Duration where it > 0s, "has to be above 0s"

data Own { app: cli.Setting }

Handoff is cli.Cli

Open is cli.Cli {
  app as "--app PROGRAM", wait as "-w --wait", timeout as "--timeout DURATION"
}

Own is cli.Cli { app as "--app PROGRAM" }

// Returns the folder that holds the mailboxes.
fn home_folder() -> Path {
  home = settings.path("HANDOFF_DIR")
    else settings.path("XDG_RUNTIME_DIR/handoff")
    else settings.path("HOME/.local/state/handoff")
    else fail settings.invalid("HANDOFF_DIR", "it's needed if HOME isn't set")

  // Launches in different working folders would never meet.
  if not home.display().starts_with("/") {
    fail settings.invalid("HANDOFF_DIR", "the mailboxes need an absolute path, and not {home}")
  }

  home
}

fn open(files: [cli.File], options: Open) -> u8 {
  program = exec.which(options.app.setting())
    else return io.report(2, "handoff: {options.app.text()} isn't a program that can be run")

  // A link to the program is left alone, since vi and view may be one file and two applications.
  app = projects.in_real_folder(program.display())
  paths: List<Path> = if files.is_empty() { ["."] } else { files.map(file => file.path()) }
  launch_options = launch.Options {
    home: home_folder(),
    app,
    waits_for_close: options.wait,
    timeout: options.timeout else forever,
  }

  if launch.open_files(launch_options, paths) { 0 } else { 1 }
}

fn run(command: Handoff) -> u8 {
  match command {
    :open(files, options) => open(files, options)
    :root(file) => {
      var finder = projects.Finder.new()
      io.write_stdout(concat([system.raw_name_bytes(finder.locate(file.path()).root), "\n"]))
      0
    }
    :own(root, options) => owner.own(home_folder(), options.app.setting(), root.path())
  }
}

pub fn main() -> u8 {
  command = cli.read<Handoff>("handoff") catch e { return cli.report(e) }
  run(command) catch e {
    io.report(if e is settings.Invalid(_) { 2 } else { 1 }, "handoff: {e}")
  }
}
