// Steps that the simulated tests of `handoff open` share.
import io
import sim
import server/scenarios { CommandResult, HostProcess, run_command, start_command }
import ../mailbox { State }
import ./machine { answer_as_owner, oldest_request, unlock }

pub fn open(arguments: Str) -> CommandResult { run_command("open --app editor {arguments}") }

// Returns the copy that a launch's first line names.
pub fn copy_of(launch: CommandResult) -> Text {
  expect launch.exit_code == 0 and launch.stderr == ""
  copy (launch.stdout.split('\t').get(1) else panic("nothing was printed"))
}

pub fn start_waiting(files: Str) -> HostProcess {
  launch = start_command("open --app editor --wait {files}")
  expect launch.wait_for_exit(2s) is none
  launch
}

// Has the owner give its last answer and quit, just before one of the launch's next steps. Each
// step of a whole round of polling is tried in turn.
pub fn quit_at_each_step(owner: io.Lock, launch: HostProcess, last_answer: State, index: Int = 0) {
  (_, quit) = sim.pause_at_file_operation(
    each(1..=24),
    1m,
    () => launch.wait_for_exit(1m),
    _ => {
      answer_as_owner(oldest_request(), index, last_answer)
      unlock(owner)
    },
  )

  expect quit is not none
}
