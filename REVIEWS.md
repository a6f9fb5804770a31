# Reviews

## 2027-01-07, at fe2499d

Three bugs, of which the third may be a fault in NOTES.md alone. None sends a file to the wrong
project, or reports a file as opened or closed when it wasn't.

### Bugs, worst first

**1. With `--wait`, files that have timed out aren't withdrawn, and can block the whole project.**
Save this as `app`, in a new folder with a `.git`. Its first copy crashes as it starts.

    #!/bin/bash
    [ -e crashed ] || { touch crashed; exit 1; }
    while IFS= read -r -t 30 line; do
      echo "$line" >> seen
      case $line in */never) continue ;; */slow) sleep 2 ;; esac
      echo "opened ${line#open }"
    done

Then run:

    handoff open --app ./app --wait --timeout 1s a never b &
    sleep 4; handoff open --app ./app c

- Right answer: `c` opens within a few seconds. NOTES.md says that a launch that times out withdraws
  its request, and that an unanswered file holds up the rest for only five seconds after that.
  Without `--wait`, `c` opens in 3 s.
- What it did: after 1 s, the first launch said that `never` and `b` had timed out. But `c` was held
  until the copy quit, 26 s later, and then went to a new copy. With a real editor, nothing more
  opens in that project for as long as the first launch waits for `a`, and nothing says why.
- In a new folder, with `slow` in place of `never`, the copy is first sent `b` a second after `b`
  was reported as failed, and opens it. NOTES.md allows that only for a file that was sent already.
  Without `--wait`, `b` is never sent.

**2. In a UTF-8 locale, demo/viewer can't open a name that ends in a Latin-1 letter, and holds up
the next file.** README.md offers it as the example for a wrapper.

    touch $'caf\xe9' b.c
    LC_ALL=C.UTF-8 handoff open --app demo/viewer $'caf\xe9' b.c

- Right answer: both open at once, as they do with `LC_ALL=C`. Both can be read, and the ticket's
  second case has a name that isn't UTF-8.
- What it did, with bash 5.2: it said that the copy refused the first, as "no reason was given", and
  `b.c` opened only 10 s later, in another copy. Alone, the first fails after 30 s, with "3 copies
  ended without taking it". With another application, handoff opens such names.

**3. A copy that had answered a file does count as the first of another's three failures.** Run
`handoff open --app APP a.c bad`, where APP's first copy crashes as it starts, and later ones accept
`a.c` and crash on `bad`.

- Right answer, by NOTES.md ("If it had answered something, its failure can't be the first of a
  file's three"): the second copy, which accepted `a.c`, doesn't count, so a fifth is tried.
- What it did: `bad` failed after the fourth copy. That's what README.md promises ("four copies at
  most"), so the two pages disagree, and the owner may prefer to change the note.

### Known gaps, for the owner to decide

README.md, NOTES.md or a claim allows each of these. I saw each one, and it could hurt a user.

- **A good file can be lost to a bad one, with no word about it.** In `open a.c bad b.c`, `a.c` is
  reported as opened in the copy that `bad` then ends, and isn't opened again. Only `bad` is named.
- **One project can have two copies, with the same file open in both.** That happens if one launch
  has `XDG_RUNTIME_DIR` and another doesn't, as under cron, or if the mailbox is removed. It also
  happens if an owner is killed and its copy outlives SIGHUP. No launch warns of it.
- **After a crash, one unanswered file blocks every other launch** for as long as its own launch
  waits, which by default is forever.
- **Four bad files in a launch fail the good one behind them.** Its message is "12 copies ended
  without taking it", though it was never tried alone.
- **A copy's errors can fill the disk between two cuts of the log.** `yes >&2` took it to 1.7 GB. By
  default it's in `XDG_RUNTIME_DIR`, which is usually a small disk in memory.
- **A stranger can make a project of some shared folders.** Their marker counts in a folder of mode
  775. In one of mode 777, a file of mine counts once it's renamed to `.hg`. I used `chown` and
  `mv`, and didn't run as a second user.
- **`--goto` can guess wrongly, and exit with 0.** `a.c:6:42:x` opens a file named `a.c:6` if there
  is one, and `+6 a.c` opens a file named `+6`.

### What else I tried, and found right

- About 30 odd paths, also as addresses: links, dangling links, `..` after a link, and a file used
  as a folder. About 30 odd places. A deleted working folder, closed and full output, and a pipe.
- Newlines, bytes that aren't UTF-8 and other odd characters in the names of files, roots,
  applications and mailboxes. A root of 3,750 control characters. Mailboxes reached through links.
- 2,500 launches, 40 at a time, in three projects, one inside another, with places, addresses and
  bad files. Their 691 copies answered in any order, and quit or crashed at random. Each good file
  opened once, at its place, in the copy that was named. No two copies overlapped, and every
  `closed` line and exit code was right.
- 50,000 files or places (7 s), 20,000 files behind a bad one (5 s), 20,000 beside 300 waiting
  launches (3 s), 400 projects with `--wait`, and 1,000 copies that each took one file (36 s).
- Copies that close their input or output, print without end, or answer and exit while a helper
  holds their output. A copy left idle for 200 s, a killed owner, `nohup`, the copy's environment,
  and handoff's own file being removed during a launch.

Not tried: a full disk under the mailbox, a user other than root, a launch that's suspended while it
holds the lock, and an owner from an earlier release.
