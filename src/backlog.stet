// Decides when each waiting file is sent to a copy, and which is to blame if the copy fails.
//
// An application may read ahead and answer in any order, so a failure shows which file caused it
// only if just one had no answer. Once a file has waited through a failure, files are therefore
// sent one at a time and in order, until none is left. That also keeps those behind a bad file away
// from the copies that it ends.
import ./mailbox { Entry, Strikes, Ticket }

// A file fails when it has been the only unanswered one in this many copies that failed.
pub const max_strikes = 3

// How long a file that's sent alone still holds up the rest after its launch has gone. It may yet
// end the copy, but if it's never answered, the user has to have a way to get past it.
const withdrawn_wait = 5s

pub type Backlog {
  // The files that haven't been sent, with the oldest first.
  pub readonly held: Deque<Entry>,
  // Those that the copy has been sent, and hasn't answered.
  sent: Map<Ticket, Entry>,
  is_careful: Bool = false,
  // When the files that hold up the rest were found to have no launch.
  withdrawn_at: MonotonicTime? = none,
}

pub fn Backlog.new() -> Backlog { Backlog { held: Deque(), sent: Map() } }

pub fn Backlog.add(edit self, entry: Entry) {
  if entry.strikes is not none { @is_careful = true }
  @held.push_back(entry)
}

// Returns a file to send now, if there is one. `awaited` has the requests that still have a launch.
pub fn Backlog.next(edit self, awaited: Set<Text>, now: MonotonicTime) -> Entry? {
  if @is_careful and not @sent.is_empty() {
    if @sent.any((ticket, _) => awaited.has(ticket.request)) { return none }

    since = @withdrawn_at else now
    @withdrawn_at = since
    if now - since < withdrawn_wait { return none }
    @sent.clear()
  }

  @withdrawn_at = none
  while @held.pop_front() is some(entry) {
    if awaited.has(entry.ticket.request) {
      @sent[entry.ticket] = entry
      return entry
    }
  }

  @is_careful = false
  none
}

// Notes that the copy has answered a file.
pub fn Backlog.settle(edit self, ticket: Ticket) { @sent.swap_remove(ticket) }

// What a copy's failure leaves for the next owner: new strikes by request, and the files that fail.
pub data Blame { strikes: Map<Text, Strikes>, failed: List<Ticket> }

pub fn Backlog.blame(self, has_answered: Bool) -> Blame {
  sent = @sent.values()
  waiting = sent + @held.into_list()

  var strikes = Map<Text, Strikes>(), failed = List<Ticket>()
  for entry in waiting {
    if entry.strikes is none {
      strikes[entry.ticket.request] = Strikes { index: entry.ticket.index, count: 0 }
    }
  }

  // A copy that had been working may have failed for any reason, so that's no file's first strike.
  if sent is [suspect] and (suspect.strikes is not none or not has_answered) {
    earlier = suspect.strikes else 0
    if earlier < max_strikes - 1 {
      strikes[suspect.ticket.request] = Strikes { index: suspect.ticket.index, count: earlier + 1 }
    } else {
      // Its other requests fail with it, or one file could hold up the rest again and again.
      failed = waiting.filter(entry => entry.path == suspect.path).map(entry => entry.ticket)
    }
  }

  Blame { strikes, failed }
}
