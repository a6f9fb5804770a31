fn Attempts.note_ends(edit self, count: Int, ending: exec.StopResult) {
  for _ in 0..count { @note_end(ending) }
}

test failures_in_a_row {
  2, :exited(0) => 0
  2, :exited(3) => 2
  2, :exited(1) => 3
  2, :killed(9) => 3
}

test "a launch gives up at three failures in a row, or twelve once an owner has noted one" {
  (has_met_failure, limit) = each((false, 3), (true, 12))
  var attempts = Attempts.new()
  attempts.note_ends(limit - 1, :exited(1))
  expect attempts.limit_reached(has_met_failure) is none

  attempts.note_end(:exited(1))
  expect attempts.limit_reached(has_met_failure) == limit
}

test "a reply ends a row of failures only the first time that it's seen" {
  var attempts = Attempts.new()
  attempts.note_ends(3, :exited(1))
  attempts.note_progress(Progress { replies: 1 })
  expect attempts.limit_reached(false) is none

  attempts.note_ends(3, :exited(1))
  attempts.note_progress(Progress { replies: 1 })
  expect attempts.limit_reached(false) == 3
}

test "with three bad files, a launch gives up at twelve owners that didn't give way" {
  var attempts = Attempts.new()
  attempts.note_progress(Progress { bad_files: Set.of(["/a", "/b", "/c"]) })
  attempts.note_ends(11, :exited(0))
  attempts.note_end(:exited(3))
  expect attempts.limit_reached(true) is none

  attempts.note_end(:exited(0))
  expect attempts.limit_reached(true) == 12

  attempts.note_progress(Progress { bad_files: Set.of(["/a", "/b"]) })
  expect attempts.limit_reached(true) is none
}
