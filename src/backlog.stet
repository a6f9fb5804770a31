// Decides when each waiting file is sent to a copy, and which is to blame if the copy fails.
//
// An application may read ahead and answer in any order, so a failure shows which file caused it
// only if just one had no answer. Once a file has waited through a failure, files are therefore
// sent one at a time and in order, until none is left. That also keeps those behind a bad file away
// from the copies that it ends.
import ./mailbox { Entry, Strikes, Ticket }

// A file fails when it has been the only unanswered one in this many copies that failed.
pub const max_strikes = 3

// How long a file that's sent alone still holds up the rest after it's been taken back. It may
// yet end the copy, but if it's never answered, the user has to have a way to get past it.
const taken_back_wait = 5s

pub type Backlog {
  // The files that haven't been sent, with the oldest first.
  pub readonly held: Deque<Entry>,
  // Those that the copy has been sent, and hasn't answered.
  sent: Map<Ticket, Entry>,
  is_careful: Bool = false,
  // When the files that hold up the rest were found to be taken back.
  taken_back_at: MonotonicTime? = none,
}
  claim @is_careful or every entry in @held { entry.strikes is none }
  claim @is_careful or every _, entry in @sent { entry.strikes is none }

pub fn Backlog.new() -> Backlog {
  claim result.held.is_empty() and not result.is_careful

  Backlog { held: Deque(), sent: Map() }
}

pub fn Backlog.add(edit self, entry: Entry) {
  claim @held.into_list() == (old @held).into_list() + [entry] and identical(@sent, old @sent)

  // Files are held back only for one that has waited through a failure.
  claim @is_careful == (old @is_careful or entry.strikes is not none)

  if entry.strikes is not none { @is_careful = true }
  @held.push_back(entry)
}

spec fn still_awaited(entries: [Entry], awaited: Set<Text>) -> [Entry] {
  entries.filter(entry => awaited.has(entry.ticket.request))
}

// Returns a file to send now, if there is one. `awaited` has the requests that are still wanted.
pub fn Backlog.next(edit self, awaited: Set<Text>, now: MonotonicTime) -> Entry? {
  // Files go in order and once each, and none is dropped while its launch wants it.
  claim still_awaited((old @held).into_list(), awaited)
    == (if result is some(entry) { [entry] } else { [] })
      + still_awaited(@held.into_list(), awaited)

  // A file that has waited through a failure never shares a copy with another unanswered one, while
  // the one that was sent first is still wanted.
  claim if result is some(entry) {
    @sent.get(entry.ticket) == entry and every ticket, earlier in old @sent {
      not awaited.has(ticket.request) or entry.strikes is none and earlier.strikes is none
    }
  }

  claim every ticket, _ in old @sent {
    if awaited.has(ticket.request) { @sent.has(ticket) }
  }

  // A file is held back only after a failure, and only for another's answer.
  claim if result is none and not @held.is_empty() { old @is_careful and not @sent.is_empty() }
  claim old @is_careful or not @is_careful

  if @is_careful and not @sent.is_empty() {
    if @sent.any((ticket, _) => awaited.has(ticket.request)) { return none }

    since = @taken_back_at else now
    @taken_back_at = since
    if now - since < taken_back_wait { return none }
    @sent.clear()
  }

  @taken_back_at = none
  while @held.pop_front() is some(entry) {
    if awaited.has(entry.ticket.request) {
      @sent[entry.ticket] = entry
      return entry
    }
  }

  @is_careful = false
  none
}

// Notes that the copy has answered a file.
pub fn Backlog.settle(edit self, ticket: Ticket) {
  claim identical(self, Backlog { ..old self, sent: @sent })
  claim every other: Ticket {
    @sent.has(other) == (other != ticket and (old @sent).has(other))
  }

  @sent.swap_remove(ticket)
}

// What a copy's failure leaves for the next owner: new strikes by request, and the files that fail.
pub data Blame { strikes: Map<Text, Strikes>, failed: List<Ticket> }

pub fn Backlog.blame(self, has_answered: Bool) -> Blame {
  // A file fails only if it was the one without an answer, and this is its third strike.
  claim every ticket in result.failed {
    @sent.values() is [suspect]
      and (suspect.strikes else 0) >= 2
      and any entry in [suspect] + @held.into_list() {
        entry.ticket == ticket and entry.path == suspect.path
      }
  }

  // Once it's tried alone, each failure brings it nearer to that.
  claim if @sent.values() is [suspect] and suspect.strikes is some(count) {
    if count >= 2 {
      result.failed.has(suspect.ticket)
    } else {
      result.strikes.get(suspect.ticket.request) is some(saved)
        and saved.index == suspect.ticket.index
        and saved.count == count + 1
    }
  }

  // The next owner learns of the failure, and a file that wasn't alone gets no strike for it.
  claim every entry in @sent.values() + @held.into_list() {
    entry.strikes is not none or result.strikes.has(entry.ticket.request)
  }

  claim every name, saved in result.strikes {
    saved.count == 0
      or @sent.values() is [suspect]
        and suspect.ticket == Ticket { request: name, index: saved.index }
  }

  sent = @sent.values()
  waiting = sent + @held.into_list()

  var strikes = Map<Text, Strikes>(), failed = List<Ticket>()
  for at, entry in waiting {
    invariant every done in waiting[..at] {
      done.strikes is not none or strikes.has(done.ticket.request)
    }

    if entry.strikes is none {
      strikes[entry.ticket.request] = Strikes { index: entry.ticket.index, count: 0 }
    }
  }

  // A copy that had been working may have failed for any reason, so that's a strike only for a file
  // that has waited through a failure before.
  if sent is [suspect] and (suspect.strikes is not none or not has_answered) {
    earlier = suspect.strikes else 0
    if earlier < max_strikes - 1 {
      strikes[suspect.ticket.request] = Strikes { index: suspect.ticket.index, count: earlier + 1 }
    } else {
      // Its other requests fail with it, or one file could hold up the rest again and again.
      failed = waiting.filter(entry => entry.path == suspect.path).map(entry => entry.ticket)
    }
  }

  Blame { strikes, failed }
}
