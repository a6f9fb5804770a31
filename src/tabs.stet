// Which requests one copy of the application has been offered, and which it has accepted.
import ./mailbox { State, Ticket }
import ./protocol { Message }

// News for the launch that holds a ticket.
pub data Update { ticket: Ticket, state: State }

// Several launches may ask for one file, so each name has a list of tickets, with the oldest first.
pub type Tabs { offered: Map<Text, List<Ticket>>, accepted: Map<Text, List<Ticket>> }

pub fn Tabs.new() -> Tabs {
  claim result.offered.is_empty() and result.accepted.is_empty()

  Tabs { offered: Map(), accepted: Map() }
}

spec fn tickets_of(by_name: Map<Text, List<Ticket>>, name: Str) -> [Ticket] {
  if by_name.get(name) is some(tickets) { tickets } else { [] }
}

spec fn subject_of(message: Message) -> Text {
  match message {
    :opened(name) | :closed(name) | :refused(name, _) => name
  }
}

// Notes that the application has been asked to open `name`.
pub fn Tabs.offer(edit self, name: Str, ticket: Ticket) {
  claim tickets_of(@offered, name) == tickets_of(old @offered, name) + [ticket]
  claim every other: Text {
    if other != name {
      tickets_of(@offered, other) == tickets_of(old @offered, other)
    }
  }

  claim identical(@accepted, old @accepted)

  @offered.get_or_insert(name, []).push(ticket)
}

// Returns what a message means for the launches. One about a file that nobody awaits means nothing.
pub fn Tabs.hear(edit self, message: Message) -> List<Update> {
  // `opened` accepts the oldest offer of that file, and nothing else.
  claim if message is :opened(name) {
    if tickets_of(old @offered, name).first() is some(ticket) {
      result == [Update { ticket, state: :open }]
        and tickets_of(@accepted, name) == tickets_of(old @accepted, name) + [ticket]
        and tickets_of(@offered, name) == tickets_of(old @offered, name)[1..]
    } else {
      result.is_empty() and identical(self, old self)
    }
  }

  // `refused` answers the oldest offer too, which is then no longer on offer.
  claim if message is :refused(name, reason) {
    if tickets_of(old @offered, name).first() is some(ticket) {
      result == [Update { ticket, state: :refused(reason) }]
        and tickets_of(@offered, name) == tickets_of(old @offered, name)[1..]
    } else {
      result.is_empty() and identical(self, old self)
    }
  }

  // `closed` tells everyone whose request for that file was accepted. An offer that it crossed on
  // the way stays an offer.
  claim if message is :closed(name) {
    result.size == tickets_of(old @accepted, name).size
      and (every at, ticket in tickets_of(old @accepted, name) {
        result[at] == Update { ticket, state: :closed }
      })
      and tickets_of(@accepted, name).is_empty()
      and identical(@offered, old @offered)
  }

  // A refusal accepts nothing, and no message changes another file's requests.
  claim if message is :refused(_, _) { identical(@accepted, old @accepted) }
  claim every other: Text {
    if other != subject_of(message) {
      tickets_of(@offered, other) == tickets_of(old @offered, other)
        and tickets_of(@accepted, other) == tickets_of(old @accepted, other)
    }
  }

  // No request is dropped in silence: each one is still on offer, or has been given an answer.
  claim every ticket in tickets_of(old @offered, subject_of(message)) {
    tickets_of(@offered, subject_of(message)).has(ticket)
      or any update in result { update.ticket == ticket }
  }

  // Nobody is told that a file is closed for any other reason.
  claim every update in result { (update.state is :closed) == (message is :closed(_)) }

  match message {
    :opened(name) => {
      ticket = @take_offer(name) else return []
      @accepted.get_or_insert(name, []).push(ticket)
      [Update { ticket, state: :open }]
    }
    :refused(name, reason) => {
      ticket = @take_offer(name) else return []
      [Update { ticket, state: :refused(reason) }]
    }
    :closed(name) => {
      tickets = @accepted.swap_remove(name) else return []
      tickets.map(ticket => Update { ticket, state: :closed })
    }
  }
}

fn Tabs.take_offer(edit self, name: Str) -> Ticket? {
  edit tickets = @offered.get(name) else return none
  if tickets.is_empty() { return none }
  oldest = tickets.remove(0)
  if tickets.is_empty() { @offered.swap_remove(name) }
  oldest
}

// Returns what the application's exit means for the launches.
pub fn Tabs.at_exit(self, is_clean: Bool) -> List<Update> {
  // A request that wasn't accepted gets no answer, and so is left for the next copy.
  claim every update in result {
    any _, tickets in @accepted { tickets.has(update.ticket) }
  }

  // Nobody is left waiting for a file that was open.
  claim every _, tickets in @accepted {
    every ticket in tickets {
      any update in result { update.ticket == ticket }
    }
  }

  // A crash is never reported as a close.
  claim every update in result {
    update.state == if is_clean { :closed } else { :lost }
  }

  state: State = if is_clean { :closed } else { :lost }
  @accepted.values().flat_map(tickets => tickets.map(ticket => Update { ticket, state }))
}
