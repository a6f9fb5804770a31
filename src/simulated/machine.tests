// A simulated machine with handoff, an editor and two projects. Its working folder is /here.
import file_details
import io
import server/scenarios { main_host }
import ./editors
import ../mailbox { Answer, Mailbox, Posted, State, Ticket }
import ../main
import ../places { Target }

fn install_editor() {
  file_details.chmod("/bin/editor", 0o755)
  io.sync("/bin/editor")  // A simulated power cut would otherwise undo that.
}

// Runs a step of a test on the machine, with its disk. The test fails if the step does.
pub fn on_machine<R, E: Shown>(step: fn() -> R fails E) -> R {
  main_host().run_function(() => step() catch e { panic("{e}") })
}

// Call this inside `on_machine`.
pub fn mailbox_of_a() -> Mailbox { Mailbox.open("/run/handoff", "/bin/editor", "/here/a") }

// Takes project a's lock, which has to be free.
pub fn lock_a() -> io.Lock {
  lock = on_machine(() => mailbox_of_a().try_lock(0s))
  lock else panic("the project has an owner")
}

// Drops a lock at once, as the end of its process would.
pub fn unlock(lock: io.Lock) {
  expect on_machine(() => FileControl.flock(lock.file, :unlock)) is :done
}

// Keeps launches from leaving a request for project a, as an owner does while it sweeps.
pub fn lock_drafts_of_a() -> io.Lock { on_machine(() => io.lock("{mailbox_of_a().path}/drafts/")) }

pub fn oldest_request() -> Text { on_machine(() => copy mailbox_of_a().request_names()[0]) }

// Plays an owner whose copy is number 7, and answers one file of a request.
pub fn answer_as_owner(request: Str, index: Int, state: State) {
  answer = Answer { copy_id: 7, state }
  on_machine(() => mailbox_of_a().save_answer(Ticket { request, index }, answer))
}

// Plays a launch, which stays for as long as the result is kept.
pub fn post(names: [Str]) -> Posted {
  post_targets(names.map(name => Target { path: "/here/a/{name}" }))
}

pub fn post_targets(targets: [Target]) -> Posted { on_machine(() => mailbox_of_a().post(targets)) }

// Runs a scene, in which the owner and the editor are processes of their own.
pub fn with_machine(scene: fn()) {
  scenarios.run(
    main.main,
    autostart: false,
    settings: ["HANDOFF_DIR=/run/handoff", "PATH=/bin"],
    files: [("a/.git", ""), ("a/inner/.git", ""), ("b/.git", ""), ("/bin/editor", "#!")],
    other_programs: name => if name.ends_with("editor") { editors.run() } else { main.main() },
    () => {
      on_machine(() => install_editor())
      scene()
    },
  )
}
