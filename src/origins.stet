// Decides how a failure names the argument that asked for a file. Once the file has been handed
// over, failures name its real path instead.
import ./addresses

// How a file was asked for. Each text is as it was typed, with any +LINE that came before it.
pub type Origin =
  | path        // The reason for its failure has a path already.
  | goto(Text)  // An argument of --goto, which the path may be only a part of.
  | address(Text)

// The origin of an argument that's read without --goto.
pub fn Origin.of_plain(argument: Str) -> Origin {
  if addresses.is_address(argument) { :address(argument) } else { :path }
}

// The origin of an argument that's read with --goto. `place` is the +LINE before it, if it has one.
pub fn Origin.of_goto(argument: Str, place: Str? = none) -> Origin {
  typed: Text = if place is some(before) { "{before} {argument}" } else { argument }
  if addresses.is_address(argument) { :address(typed) } else { :goto(typed) }
}

// Returns the message for an argument that can't be read, or whose file's project can't be found.
pub fn Origin.failure(self, reason: LogLine) -> LogLine {
  match self {
    :path => "handoff: {reason}"
    :goto(typed) | :address(typed) => "handoff: {typed}: {reason}"
  }
}

// Returns the message for a file whose request can't be left in its mailbox. Only an address gets
// one, since the message about the project stands for the other files.
pub fn Origin.mailbox_failure(self, reason: LogLine) -> LogLine? {
  match self {
    :path | :goto(_) => none
    :address(_) => @failure(reason)
  }
}
