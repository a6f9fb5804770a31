// Starts a copy of the application, and says how it ended.
import error
import exec

// These belong to one git command, such as the one that ran a launch as its editor. A copy outlives
// that command, and with them its own commits would get the wrong index, repository or author.
const git_command_variables: List<exec.EnvVar> = [
  exec.unset("GIT_ALTERNATE_OBJECT_DIRECTORIES"),
  exec.unset("GIT_CONFIG"),
  exec.unset("GIT_CONFIG_PARAMETERS"),
  exec.unset("GIT_CONFIG_COUNT"),
  exec.unset("GIT_OBJECT_DIRECTORY"),
  exec.unset("GIT_DIR"),
  exec.unset("GIT_WORK_TREE"),
  exec.unset("GIT_IMPLICIT_WORK_TREE"),
  exec.unset("GIT_GRAFT_FILE"),
  exec.unset("GIT_INDEX_FILE"),
  exec.unset("GIT_NO_REPLACE_OBJECTS"),
  exec.unset("GIT_REPLACE_REF_BASE"),
  exec.unset("GIT_PREFIX"),
  exec.unset("GIT_INTERNAL_SUPER_PREFIX"),
  exec.unset("GIT_SHALLOW_FILE"),
  exec.unset("GIT_COMMON_DIR"),
  exec.unset("GIT_AUTHOR_NAME"),
  exec.unset("GIT_AUTHOR_EMAIL"),
  exec.unset("GIT_AUTHOR_DATE"),
  exec.unset("GIT_COMMITTER_DATE"),
  exec.unset("GIT_REFLOG_ACTION"),
  exec.unset("GIT_CHERRY_PICK_HELP"),
]

// Runs `app` in the project's root, with pipes to its input and output.
pub fn start(app: Setting, root: Path) -> exec.Child {
  options = exec.Start {
    input: :pipe,
    output: :pipe,
    error: :inherit,
    folder: root,
    settings: git_command_variables,
    input_permit: exec.any_input(),
    // If the owner is killed, an editor gets the chance to save its work.
    parent_death_signal: :hup,
  }

  match exec.start("{app}", options) {
    :started(child) => child
    :not_runnable => fail error.other("{app} can't be run")
    :failed(reason) => fail error.other("{app} didn't start: {reason}")
  }
}

pub fn describe(status: exec.ExitStatus) -> LogLine {
  match status {
    :exited(code) => "ended with code {code}"
    :killed(signal) => "was killed by signal {signal}"
    else => "ended as {status}"
  }
}
