// The command line.
import cli
import io
import ./projects

// Hands files to the running copy of an application for their project.
type Handoff =
  | root(file: cli.File)  // print the root of a file's project

Handoff is cli.Cli

fn print_root(file: Path) -> u8 {
  var finder = projects.Finder.new()
  Console.print(finder.locate(file).root)
  0
}

fn main() -> u8 {
  command = cli.read<Handoff>("handoff") catch e { return cli.report(e) }
  match command {
    :root(file) => print_root(file.path())
  } catch e {
    io.report(1, "handoff: {e}")
  }
}
