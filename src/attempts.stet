// Decides when a launch stops starting owners for a project.
import exec
import ./owner

// How many of a launch's owners may fail in a row before it gives up. Without a limit, an
// application that can't be run would be started forever.
const max_failed_starts = 3

// The same, once owners are looking for the file that makes their copies fail. Two bad files take
// seven copies.
const max_copies = 12

// With more bad files than this, a launch stops at `max_copies` even if they aren't in a row.
const max_bad_files = 2

// What has come of a request so far.
pub data Progress {
  // How many of its files have no answer.
  unanswered: Int = 0,
  // How many a copy has accepted or refused.
  replies: Int = 0,
  // The paths that have been given up on, for making too many copies fail.
  bad_files: Set<Text> = Set(),
}

// What has come of the owners that one launch has started.
pub type Attempts {
  // Those that have ended, apart from any that gave way to another owner.
  starts: Int = 0,
  // Those that have failed since one last worked, or a copy last replied to this launch.
  failed_starts: Int = 0,
  // The request's progress when the project was last found vacant.
  progress: Progress = Progress {},
}

pub fn Attempts.new() -> Attempts { Attempts {} }

// Notes that an owner which this launch started has ended.
pub fn Attempts.note_end(edit self, ending: exec.StopResult) {
  if ending != :exited(owner.gave_way_code) { @starts += 1 }
  @failed_starts = failures_in_a_row(@failed_starts, ending)
}

// Returns the count after one more owner has ended. One that gave way doesn't end the row, or
// launches that took turns with a broken application might never give up.
fn failures_in_a_row(before: Int, ending: exec.StopResult) -> Int {
  match ending {
    :exited(0) => 0
    :exited(code) if code == owner.gave_way_code => before
    else => before + 1
  }
}

// A new reply ends a row of failures, whichever launch started the copy that gave it.
pub fn Attempts.note_progress(edit self, take progress: Progress) {
  if progress.replies > @progress.replies { @failed_starts = 0 }
  @progress = progress
}

// Returns the number of copies to report if it's time to give up, and none if it's worth starting
// another. `has_met_failure` is whether an owner has noted a copy's failure in the request.
pub fn Attempts.limit_reached(self, has_met_failure: Bool) -> Int? {
  max_in_a_row = if has_met_failure { max_copies } else { max_failed_starts }
  if @failed_starts >= max_in_a_row { return max_in_a_row }
  if @starts >= max_copies and @progress.bad_files.size > max_bad_files { return @starts }
  none
}
