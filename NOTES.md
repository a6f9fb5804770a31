# Notes

## Rules that must always hold
1. My file goes to the copy for the nearest project that encloses it, and a relative path means
   what it meant in the folder where I typed it.
2. However many launches I start at once, a project has one owner, which runs one copy of the
   application.
3. If a copy quits as I hand it a file, either it accepted the file or the next copy gets it. Once
   I'm told that a copy has my file, no other copy is given that request.
4. I'm told that my file is closed only when the copy that took it is done with it. If that copy
   crashes, I'm told so, and I'm not left waiting.
5. A file that exists opens under its own name. No name can pose to the application as a place, or
   as a second request, whether lines end at a newline or as Unicode ends them.
6. Nobody else can make a folder like /tmp into my project.
7. However much a copy prints, its answers still reach me, and its owner stays small.
8. One file that crashes the application never keeps my other files from opening. It's one file,
   however many places in it are waiting.
9. Whichever copy takes my request gets the place that I gave with it, and never another request's.
10. An address opens the same file, in the same copy, as the path that it stands for, even beside a
    folder named `file:`. One on another host never opens a file here. With `./` before it, it's a
    relative path.
11. My copy never inherits a git command's index, repository or author.
12. A file that I've taken back isn't sent to any copy, unless it was already on its way.

The limits in README.md give the accepted exceptions, such as an owner from an earlier release.

## Other rules that a user would notice
These are the ones that neither SPEC.md nor README.md gives.

### Arguments
- `file://` and `localhost` have to be spelled just so, in lower case and with no `%`. So
  `FILE:///x` is a plain name, and `file://LOCALHOST/x` fails.
- Options are read first, then an address is decoded whole, and then a place is looked for. So in
  `+3 --wait a.c` the place is a.c's, and an argument that's empty or just `-` is refused with 2,
  even after `+3`. `%3A` is a colon like any other, and `%00` fails even in the text after a place.
  A `+LINE` before an address that fails is used up.
- With `--goto`, FILE is never empty, so `:12` is a plain name. A name that's too long for the
  system, or leads through a loop of links, doesn't exist. If anything else hides whether a name
  exists, as a folder that can't be searched does, its argument fails.

### What a launch prints
- A failure shows an argument's first 1,000 bytes, with quotes, backslashes and control characters
  escaped. An address is named even if it's the mailbox that fails. Once a file has been handed
  over, a failure names its real path, and any place as `:LINE:COLUMN`.
- A launch prints a project's `opened` lines together, and then its `closed` lines, each in the
  order of the arguments. Projects come in any order. If it can't print, it stops waiting for that
  project, and exits with 1.

### The application
- An application is known by its folder's real path and its own name, so two links to one program
  are two applications.
- A copy has HANDOFF_DIR set, and has no terminal.
- A `refused` that repeats a place answers the oldest unanswered request with that path and place,
  or else with that path. Its reason is shown whole, with the place, as it may be a real one.
- Lines from an application that aren't messages go to the log, cut to 1,000 bytes. A last line with
  no newline is dropped, as it may be cut short, unless it's longer than 64 KiB.
- A log is cut by bytes, so its first line may be a part of one.
- SIGTERM, SIGINT or SIGHUP to an owner is passed on to its copy. The project stays that copy's
  until it exits, and launches wait meanwhile.

### Crashes and giving up
- If a copy had answered something, its crash is one of a file's three only if that file had already
  waited through another. Once a file has failed, a later request for it starts afresh.
- A launch gives up on a project when twelve owners in a row that it started have failed or have
  answered nothing. It's three if none could note a copy's failure, as when the application can't be
  run or the owners are killed. A copy's answer to one of its files ends the row, and so does an
  owner of its own whose copy answered anyone. An owner that finds that the project already has one
  exits with 3, which neither counts as a failure nor ends the row.
- Once three different files of a launch have each ended three copies, it also gives up if it has
  started twelve in all. Otherwise it starts as many as it takes, so long as they answer.

### Timeouts and a failing disk
- With `--wait`, a launch doesn't wait for a file that timed out, even if the copy accepts it later.
  If it can't write to the mailbox to take such files back, it says so and exits with 1 at once,
  which takes them back too.
- While an owner can't read its inbox, or tell whether a launch is still there, it holds back all
  the files that aren't on their way yet.
- An answer counts only once it's saved. While the disk has no room for that, the copy runs on and
  its launches keep waiting. If it opens a file and ends meanwhile, the next copy opens it again.
