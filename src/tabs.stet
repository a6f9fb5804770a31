// Which requests one copy of the application has been offered, and which it has accepted.
import ./mailbox { State, Ticket }
import ./places { Place }
import ./protocol { Message }

// News for the launch that holds a ticket.
pub data Update { ticket: Ticket, state: State }

type Offer { ticket: Ticket, place: Place? }

// Several launches may ask for one file, so each name has a list of tickets, with the oldest first.
pub type Tabs { offered: Map<Text, List<Offer>>, accepted: Map<Text, List<Ticket>> }

pub fn Tabs.new() -> Tabs {
  claim result.offered.is_empty() and result.accepted.is_empty()

  Tabs { offered: Map(), accepted: Map() }
}

spec fn tickets_of(by_name: Map<Text, List<Ticket>>, name: Str) -> [Ticket] {
  if by_name.get(name) is some(tickets) { tickets } else { [] }
}

spec fn offers_of(by_name: Map<Text, List<Offer>>, name: Str) -> [Offer] {
  if by_name.get(name) is some(offers) { offers } else { [] }
}

spec fn subject_of(message: Message) -> Text {
  match message {
    :opened(name) | :closed(name) | :refused(name, _) | :misread(name, _, _) => name
  }
}

// Notes that the application has been asked to open `name`.
pub fn Tabs.offer(edit self, name: Str, ticket: Ticket, place: Place? = none) {
  claim offers_of(@offered, name) == offers_of(old @offered, name) + [Offer { ticket, place }]
  claim every other: Text {
    if other != name { offers_of(@offered, other) == offers_of(old @offered, other) }
  }

  claim identical(@accepted, old @accepted)

  @offered.get_or_insert(name, []).push(Offer { ticket, place })
}

// An older application's refusal has the place where the reason belongs. Only the offers can tell
// that from a reason that happens to begin with two numbers.
pub fn Tabs.interpret(self, message: Message) -> Message {
  // Only a refusal is changed, and it still fails an offer of that file, for that reason.
  claim result == message
    or result is :misread(name, place, reason)
      and message == :refused(name, reason)
      and any offer in offers_of(@offered, name) { offer.place == place }

  if message is :refused(name, reason)
      and protocol.split_place(reason) is some((place, _))
      and @offered.get(name) is some(offers)
      and offers.any(offer => offer.place == place) {
    return :misread(name, place, reason)
  }

  message
}

// Returns what a message means for the launches. One about a file that nobody awaits means nothing.
pub fn Tabs.hear(edit self, message: Message) -> List<Update> {
  // `opened` accepts the oldest offer of that file, and nothing else.
  claim if message is :opened(name) {
    if offers_of(old @offered, name).first() is some(Offer { ticket, .. }) {
      result == [Update { ticket, state: :open }]
        and tickets_of(@accepted, name) == tickets_of(old @accepted, name) + [ticket]
        and offers_of(@offered, name) == offers_of(old @offered, name)[1..]
    } else {
      result.is_empty() and identical(self, old self)
    }
  }

  // `refused` answers the oldest offer too, which is then no longer on offer.
  claim if message is :refused(name, reason) {
    if offers_of(old @offered, name).first() is some(Offer { ticket, .. }) {
      result == [Update { ticket, state: :refused(reason) }]
        and offers_of(@offered, name) == offers_of(old @offered, name)[1..]
    } else {
      result.is_empty() and identical(self, old self)
    }
  }

  // An answer that repeats a place fails the oldest offer with that place, and no other.
  claim if message is :misread(name, place, reason) {
    offers = offers_of(old @offered, name)
    if offers.find_where(offer => offer.place == place) is some(at) {
      result == [Update { ticket: offers[at].ticket, state: :refused(reason) }]
        and offers_of(@offered, name) == offers[..at] + offers[at + 1..]
    } else {
      result.is_empty() and identical(self, old self)
    }
  }

  // `closed` tells everyone whose request for that file was accepted. An offer that it crossed on
  // the way stays an offer.
  claim if message is :closed(name) {
    result.size == tickets_of(old @accepted, name).size
      and (every at, ticket in tickets_of(old @accepted, name) {
        result[at] == Update { ticket, state: :closed }
      })
      and tickets_of(@accepted, name).is_empty()
      and identical(@offered, old @offered)
  }

  // A refusal accepts nothing, and no message changes another file's requests.
  claim if message is :refused(_, _) | :misread(_, _, _) { identical(@accepted, old @accepted) }
  claim every other: Text {
    if other != subject_of(message) {
      offers_of(@offered, other) == offers_of(old @offered, other)
        and tickets_of(@accepted, other) == tickets_of(old @accepted, other)
    }
  }

  // No request is dropped in silence: each one is still on offer, or has been given an answer.
  claim every offer in offers_of(old @offered, subject_of(message)) {
    offers_of(@offered, subject_of(message)).has(offer)
      or any update in result { update.ticket == offer.ticket }
  }

  // Nobody is told that a file is closed for any other reason.
  claim every update in result { (update.state is :closed) == (message is :closed(_)) }

  match message {
    :opened(name) => {
      ticket = @take_offer(name, _ => true) else return []
      @accepted.get_or_insert(name, []).push(ticket)
      [Update { ticket, state: :open }]
    }
    :refused(name, reason) => {
      ticket = @take_offer(name, _ => true) else return []
      [Update { ticket, state: :refused(reason) }]
    }
    :misread(name, place, reason) => {
      ticket = @take_offer(name, offer => offer.place == place) else return []
      [Update { ticket, state: :refused(reason) }]
    }
    :closed(name) => {
      tickets = @accepted.swap_remove(name) else return []
      tickets.map(ticket => Update { ticket, state: :closed })
    }
  }
}

// Removes the oldest offer of this file that `fits`.
fn Tabs.take_offer(edit self, name: Str, fits: fn(Offer) -> Bool) -> Ticket? {
  edit offers = @offered.get(name) else return none
  oldest = offers.remove(try offers.find_where(fits))
  if offers.is_empty() { @offered.swap_remove(name) }
  oldest.ticket
}

// Returns what the application's exit means for the launches.
pub fn Tabs.at_exit(self, is_clean: Bool) -> List<Update> {
  // A request that wasn't accepted gets no answer, and so is left for the next copy.
  claim every update in result {
    any _, tickets in @accepted { tickets.has(update.ticket) }
  }

  // Nobody is left waiting for a file that was open.
  claim every _, tickets in @accepted {
    every ticket in tickets {
      any update in result { update.ticket == ticket }
    }
  }

  // A crash is never reported as a close.
  claim every update in result {
    update.state == if is_clean { :closed } else { :lost }
  }

  state: State = if is_clean { :closed } else { :lost }
  @accepted.values().flat_map(tickets => tickets.map(ticket => Update { ticket, state }))
}
