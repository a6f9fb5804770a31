# Reviews

## 2027-01-07, at fe2499d

Three bugs, of which the third may be a fault in NOTES.md alone. None sends a file to the wrong
project, or reports a file as opened or closed when it wasn't.

### Bugs, worst first

**1. With `--wait`, files that have timed out aren't withdrawn, and can block the whole project.**
Save this as `app`, in a new folder with a `.git`. Its first copy crashes as it starts.

    #!/bin/bash
    [ -e crashed ] || { touch crashed; exit 1; }
    while IFS= read -r -t 30 line; do
      echo "$line" >> seen
      case $line in */never) continue ;; */slow) sleep 2 ;; esac
      echo "opened ${line#open }"
    done

Then run:

    handoff open --app ./app --wait --timeout 1s a never b &
    sleep 4; handoff open --app ./app c

- Right answer: `c` opens within a few seconds. NOTES.md says that a launch that times out withdraws
  its request, and that an unanswered file holds up the rest for only five seconds after that.
  Without `--wait`, `c` opens in 3 s.
- What it did: after 1 s, the first launch said that `never` and `b` had timed out. But `c` was held
  until the copy quit, 26 s later, and then went to a new copy. With a real editor, nothing more
  opens in that project for as long as the first launch waits for `a`, and nothing says why.
- In a new folder, with `slow` in place of `never`, the copy is first sent `b` a second after `b`
  was reported as failed, and opens it. NOTES.md allows that only for a file that was sent already.
  Without `--wait`, `b` is never sent.

**2. In a UTF-8 locale, demo/viewer can't open a name that ends in a Latin-1 letter, and holds up
the next file.** README.md offers it as the example for a wrapper.

    touch $'caf\xe9' b.c
    LC_ALL=C.UTF-8 handoff open --app demo/viewer $'caf\xe9' b.c

- Right answer: both open at once, as they do with `LC_ALL=C`. Both can be read, and the ticket's
  second case has a name that isn't UTF-8.
- What it did, with bash 5.2: it said that the copy refused the first, as "no reason was given", and
  `b.c` opened only 10 s later, in another copy. Alone, the first fails after 30 s, with "3 copies
  ended without taking it". With another application, handoff opens such names.

**3. A copy that had answered a file does count as the first of another's three failures.** Run
`handoff open --app APP a.c bad`, where APP's first copy crashes as it starts, and later ones accept
`a.c` and crash on `bad`.

- Right answer, by NOTES.md ("If it had answered something, its failure can't be the first of a
  file's three"): the second copy, which accepted `a.c`, doesn't count, so a fifth is tried.
- What it did: `bad` failed after the fourth copy. That's what README.md promises ("four copies at
  most"), so the two pages disagree, and the owner may prefer to change the note.

### Known gaps, for the owner to decide

README.md, NOTES.md or a claim allows each of these. I saw each one, and it could hurt a user.

- **A good file can be lost to a bad one, with no word about it.** In `open a.c bad b.c`, `a.c` is
  reported as opened in the copy that `bad` then ends, and isn't opened again. Only `bad` is named.
- **One project can have two copies, with the same file open in both.** That happens if one launch
  has `XDG_RUNTIME_DIR` and another doesn't, as under cron, or if the mailbox is removed. It also
  happens if an owner is killed and its copy outlives SIGHUP. No launch warns of it.
- **After a crash, one unanswered file blocks every other launch** for as long as its own launch
  waits, which by default is forever.
- **Four bad files in a launch fail the good one behind them.** Its message is "12 copies ended
  without taking it", though it was never tried alone.
- **A copy's errors can fill the disk between two cuts of the log.** `yes >&2` took it to 1.7 GB. By
  default it's in `XDG_RUNTIME_DIR`, which is usually a small disk in memory.
- **A stranger can make a project of some shared folders.** Their marker counts in a folder of mode
  775. In one of mode 777, a file of mine counts once it's renamed to `.hg`. I used `chown` and
  `mv`, and didn't run as a second user.
- **`--goto` can guess wrongly, and exit with 0.** `a.c:6:42:x` opens a file named `a.c:6` if there
  is one, and `+6 a.c` opens a file named `+6`.

### What else I tried, and found right

- About 30 odd paths, also as addresses: links, dangling links, `..` after a link, and a file used
  as a folder. About 30 odd places. A deleted working folder, closed and full output, and a pipe.
- Newlines, bytes that aren't UTF-8 and other odd characters in the names of files, roots,
  applications and mailboxes. A root of 3,750 control characters. Mailboxes reached through links.
- 2,500 launches, 40 at a time, in three projects, one inside another, with places, addresses and
  bad files. Their 691 copies answered in any order, and quit or crashed at random. Each good file
  opened once, at its place, in the copy that was named. No two copies overlapped, and every
  `closed` line and exit code was right.
- 50,000 files or places (7 s), 20,000 files behind a bad one (5 s), 20,000 beside 300 waiting
  launches (3 s), 400 projects with `--wait`, and 1,000 copies that each took one file (36 s).
- Copies that close their input or output, print without end, or answer and exit while a helper
  holds their output. A copy left idle for 200 s, a killed owner, `nohup`, the copy's environment,
  and handoff's own file being removed during a launch.

Not tried: a full disk under the mailbox, a user other than root, a launch that's suspended while it
holds the lock, and an owner from an earlier release.

## 2027-01-07, at 927b69a

A second look at the same code, where the review above didn't go. Its three bugs haven't been
mended. There are two more.

### Bugs, worst first

**1. A file's name can pose as a second request, by a control character that isn't ASCII.** In a new
folder with a `.git`, save this as `App.java`, and `exec java App.java` as the shell script `app`.

    class App { public static void main(String[] args) {
      var in = new java.util.Scanner(System.in, "UTF-8");
      while (in.hasNextLine()) {
        String line = in.nextLine();
        System.err.println(line);
        System.out.println("opened " + line.substring(5));
      }
    } }

Then open a file whose path has U+0085, the control character "next line", as a stranger's
repository could:

    mkdir -p $'x\xc2\x85open /etc'
    handoff open --app ./app --timeout 3s $'x\xc2\x85open /etc/passwd'

- Right answer: one request, for that file, as there is with `\n` in place of `\xc2\x85`. README.md
  says that a control character is written in octal, and rule 6 in NOTES.md that no name can pose as
  a second request.
- What it did, with Java 17: it sent the character as it was. The log shows that the application got
  two requests, `open …/x` and `open /etc/passwd`. The file that was asked for timed out, and without
  `--timeout` nothing would end that wait.
- U+2028 and U+2029, Unicode's line and paragraph separators, do the same. An application that ends
  lines only at LF isn't fooled, but README.md doesn't ask for that. U+009B, which can begin a
  terminal's escape sequence, is also printed as it is in the `opened` line.

**2. Ctrl-C or `--timeout` doesn't stop a large launch, and the next launch waits behind it.** Save
this as `app`, in a new folder with a `.git`. It takes a few milliseconds for each file.

    #!/bin/bash
    while IFS= read -r -t 2 line; do
      echo "$line" >> seen; sleep 0.002; echo "opened ${line#open }"
    done

Then run:

    timeout -s INT 1 handoff open --app ./app $(seq -f file%g 10000)
    sleep 1.5; handoff open --app ./app next; wc -l seen

- Right answer: the copy gets no more of those files than it had been sent. NOTES.md says that a
  launch that's killed or times out withdraws its request, and excepts only a file that was sent.
- What it did: 1.5 s after the launch had ended, the inbox was empty, and the copy had been sent
  about 2,500 files, counting those in its pipe. It was then sent the other 7,500, and opened all
  10,000. `next` took 35 s. With `--timeout 1s` in place of the signal, 9,747 files were reported as
  failed, and all were opened.
- So someone who opens a whole tree by mistake can't take it back. Unlike the first bug of the
  review above, this needs no `--wait` and no crash.

### Known gaps, for the owner to decide

README.md or NOTES.md allows each of these, or is silent. I saw each one, and it could hurt a user.

- **A copy that git starts keeps git's variables, and can then make a wrong commit.** That follows
  from README.md's `EDITOR` example, since a copy has its first launch's environment. After
  `git commit -a` had started one, its `GIT_INDEX_FILE` was still `.git/index.lock`. When that copy
  later ran `git add g; git commit`, the commit also deleted the repository's other file, and a
  stale `index.lock` then stopped `git add` outside it. After an `--amend` of someone else's commit,
  the copy's commit had that author and date too. handoff gives no warning.
- **A file that crashes the application just after `opened` isn't held to four copies.** With 100 of
  grep's hits in one such file, `open -g` started and crashed 100 copies, and exited with 0.
- **A project that's renamed leaves its copy with the old name.** After `mv p p.old` and a new `p`,
  the new project's files go to the copy that's running in `p.old`. `p.old/a`, which that copy had
  open, is opened again in a second one.
- **A stranger's link in a folder like /tmp is followed.** The copy is given the link's target, even
  a new file in my project, so `fs.protected_symlinks` can't stop the editor from writing there. I
  used `chown -h`. That setting is off here, so I couldn't see whether it stops handoff itself.
- **A mailbox that belongs to another user is used, with only a warning,** as root's launch would
  find one after `su` or `sudo -E`. Whoever owns it can write requests for root's copy. I used
  `chown`, and saw only that the launch goes on.
- **If a copy exits while its answers can't be saved, a closed file is reported as lost.** It wrote
  `closed` and exited with 0, but `--wait` said "ended without closing it", and exited with 1.

### What else I tried, and found right

- 36,000 random paths, places and addresses, in 60 random trees of links and nested projects,
  against a model written from README.md. Every path, root, place and failure matched.
- 3,000 launches, 25 at a time, some of them suspended, while owners were killed or stopped 160
  times. None hung, no file went to a copy after the one that was named, and every `closed` line and
  exit code was right.
- Owners and launches built from aa991c4 and cfe05ae, mixed with today's in both directions.
- What a copy inherits: open files, the limit on them, odd variables, and ignored or blocked signals.
  Seven signals in a row to an owner whose copy took a minute to quit. A stopped copy.
- A launch that's held up with the lock, 400 projects under a limit of 1,024 open files, and answers
  that can't be saved for a while. For that and the last gap, I set the owner's limit on file size
  to 0.
- A copy that answers 40,000 files and exits at once, and one that exits with 10,000 waiting while a
  helper holds its input. 2,000 copies that each took one file (102 s).
- Paths in /proc and /dev, pipes as files, a project inside the folder for mailboxes, and odd
  settings and timeouts.

Not tried: a disk that's really full, and a user other than root.
