// These tests run the real main on a simulated machine, whose working folder is /here.
import server/scenarios { CommandResult, run_command }

test "root prints a file's project" with scenarios {
  scenarios.run(main, autostart: false, files: [("app/.git", "")], () => {
    expect run_command("root app/a.c") == CommandResult { stdout: "/here/app\n" }
    expect run_command("root nowhere/a.c")
      == CommandResult { exit_code: 1, stderr: "handoff: \"nowhere/\": no such file or folder\n" }
  })
}
