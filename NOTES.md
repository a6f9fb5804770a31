# Notes

## Rules that must always hold
1. My file goes to the copy for the nearest project that encloses it, and a relative path means
   what it meant in the folder where I typed it.
2. However many launches I start at once, a project has one owner, which runs one copy of the
   application.
3. If a copy quits as I hand it a file, either it accepted the file or the next copy gets it.
4. Once I'm told that a copy has my file, no other copy is given that request.
5. I'm told that my file is closed only when the copy that took it is done with it. If that copy
   crashes, I'm told so, and I'm not left waiting.
6. No file's name can pose as a second request, whether lines end at a newline or as Unicode ends
   them. Only an owner from an earlier release may fall short of the second.
7. Nobody else can make a folder like /tmp into my project.
8. However much a copy prints, its answers still reach me, and its owner stays small.
9. One file that crashes the application never keeps my other files from opening. It's one file,
   however many places in it are waiting.
10. Whichever copy takes my request gets the place that I gave with it, and never another request's.
    Only an owner from an earlier release may drop it, and the file still reaches that one.
11. A file that exists opens under its own name, and no file's name can pose as a place to the
    application.
12. An address opens the same file, in the same copy, as the path that it stands for.
13. An address on another host never opens a file here.
14. An address is an address even beside a folder named `file:`. With `./` before it, it's a
    relative path.
15. My copy never inherits a git command's index, repository or author, unless an owner from an
    earlier release started it.
16. A file that I've taken back isn't sent to any copy, unless it was already on its way or
    its owner is from an earlier release.

## Other rules that a user would notice
- A launch uses an owner from an earlier release, which acts as it did then.
- The owner is a background process, so the first launch's `--wait` returns when its file is closed.
- An inner project gets a copy of its own, even while an outer one is running.
- Only the markers in README.md make a root, and files outside every project share a copy in `/`.
- A marker is judged only by its owner, whoever gave it its name.
- The application reads and writes the lines in README.md, and a file counts as accepted only once
  it says so.
- If an owner is killed, its copy gets SIGHUP and the end of its input, so that it can save work.
  The successor doesn't wait for it, so the two can overlap. The old copy gets no more files, but
  can still read those that it was sent and hadn't answered, which are then open in both.
- A file needn't exist, but its folder has to. A folder can be opened too, and may be its own root.
  With no file, `open` opens the working folder.
- A file can fail if its path is within 14 bytes of the system's limit, which leaves no room to
  look for a marker.
- A launch keeps three or four files open for each project. Those beyond its hard limit fail.
- `root` prints the path's own bytes, with no escapes.
- A file that fails doesn't stop the others in its launch.
- For `open` and `root`, an argument that begins with `file://` is an address, and is read as if its
  path had been typed. Its host has to be empty or `localhost`. README.md has the details.
- `file://` and `localhost` have to be spelled just so, in lower case and with no `%`. So `FILE:///x`
  is a plain name, and `file://LOCALHOST/x` fails.
- An address is decoded whole before a place is looked for. So `%3A` is a colon like any other, and
  `%00` fails even in the text after a place. A `+LINE` before an address that fails is used up.
- With `--goto`, the first of these that fits decides what an argument or an address's path is: a
  name that exists, `+LINE[:COLUMN]` for the next argument, `FILE:LINE[:COLUMN][:TEXT]` with the
  longest FILE that exists, or a plain name. README.md has the details.
- Options are read before places, so in `+3 --wait a.c` the place is a.c's. An argument that's empty
  or just `-` is refused with 2, even after `+3`.
- FILE is never empty, so `:12` is a plain name.
- With `--goto`, a name that's too long for the system, or leads through a loop of links, doesn't
  exist. If anything else hides whether a name exists, as a folder that can't be searched does, its
  argument fails.
- A failure shows an argument's first 1,000 bytes, with quotes, backslashes and control characters
  escaped. Until it's handed over, an address is named as it was typed, even if it's the mailbox
  that fails. Once a file has been handed over, a failure names its real path, and any place as
  `:LINE:COLUMN`.
- An `opened` that repeats a place fails the oldest unanswered request with that path and place. A
  `closed` that does closes nothing.
- A `refused` that repeats a place answers the oldest unanswered request with that path and place,
  or else with that path. Its reason is shown whole, with the place, as it may be a real one.
- A launch can't tell that an owner from before there were places has dropped its place, so its
  `opened` and `closed` lines end with the place that it asked for.
- A launch prints a project's `opened` lines together, and then its `closed` lines, each in the
  order of the arguments. Projects come in any order. If it can't print, it stops waiting for that
  project, and exits with 1.
- An application is known by its folder's real path and its own name, so two links to one program
  are two applications.
- A copy has the environment of the launch that started it, with HANDOFF_DIR set and without the
  variables of git's that README.md lists. It has no terminal.
- Launches meet only if they use the same folder for mailboxes, which has to be an absolute path on
  a disk that no other machine uses.
- A copy has failed unless it answered something and exited with 0. If it had answered something,
  its failure is one of a file's three only if that file had already waited through another.
- When a file fails for ending three copies, so does every request for it that's waiting, at any
  place. A later request starts afresh.
- After a crash, a file that's never answered holds up the rest until it's withdrawn, and for five
  seconds more. A withdrawn file that takes longer than that to crash can take later files with it.
- A launch gives up on a project when twelve owners in a row that it started have failed or have
  answered nothing. It's three if none could note a copy's failure, as when the application can't be
  run or the owners are killed. A copy's answer to one of its files ends the row, and so does an
  owner of its own whose copy answered anyone.
- Once three different files of a launch have each ended three copies, it also gives up if it has
  started twelve in all. Otherwise it starts as many as it takes, so long as they answer.
- `handoff own` exits with 3 if the project already has an owner. That neither counts as a failure
  nor ends a row of them.
- With `--wait`, a launch doesn't wait for a file that timed out, even if the copy accepts it later.
  If it can't write to the mailbox to withdraw such files, it says so and exits with 1 at once,
  which withdraws them too.
- While an owner can't read its inbox, or tell whether a launch is still there, it holds back all
  the files that aren't on their way yet.
- A copy that opens a file and dies before its answer is saved hasn't accepted it, so the next copy
  opens it again.
- SIGTERM, SIGINT or SIGHUP to an owner is passed on to its copy. The project stays that copy's
  until it exits, and launches wait meanwhile.
- A launch takes a free project's lock for an instant, to see that it's free. If it's suspended just
  then, the project's other launches wait until it resumes or ends.
- While the disk has no room for a copy's answers, the copy runs on and its launches keep waiting.
- If a mailbox is removed, its copy runs on and gets no more files, its waiting launches fail, and
  the next launch starts another copy.
- Lines from an application that aren't messages go to the log, cut to 1,000 bytes. A last line with
  no newline is dropped, as it may be cut short, unless it's longer than 64 KiB.
- A log is cut by bytes, so its first line may be a part of one. While a project has no owner,
  nothing cuts what's written by the programs that its last copy started.
