fn ticket(index: Int) -> Ticket { Ticket { request: "request", index } }
fn update(index: Int, state: State) -> Update { Update { ticket: ticket(index), state } }

test "a close that crosses a second offer of the file doesn't close that one" {
  var tabs = Tabs.new()
  tabs.offer("/a", ticket(0))
  expect tabs.hear(:opened("/a")) == [update(0, :open)]

  tabs.offer("/a", ticket(1))
  expect tabs.hear(:closed("/a")) == [update(0, :closed)]
  expect tabs.hear(:opened("/a")) == [update(1, :open)]
  expect tabs.at_exit(true) == [update(1, :closed)]
}

test "a refusal answers the oldest offer, and leaves the next to be accepted" {
  var tabs = Tabs.new()
  for index in 0..2 { tabs.offer("/a", ticket(index)) }
  expect tabs.hear(:refused("/a", "busy")) == [update(0, :refused("busy"))]
  expect tabs.hear(:opened("/a")) == [update(1, :open)]
  expect tabs.hear(:refused("/a", "busy")) == []
  expect tabs.at_exit(false) == [update(1, :lost)]
}

type File = a | b
type Step = offer(File) | opened(File) | refused(File) | closed(File)

// The model keeps each request's file and state in one list, where none means not yet answered.
test "matches a plain list of requests" (steps: List<Step>, is_clean: Bool) {
  var tabs = Tabs.new(), model = List<(File, State?)>(), told = List<State?>()
  for step in steps {
    message: Message = match step {
      :offer(file) => {
        tabs.offer(file.name, ticket(model.size))
        model.push((file, none))
        told.push(none)
        continue
      }
      :opened(file) => {
        if model.find((file, none)) is some(at) { model[at].1 = :open }
        :opened(file.name)
      }
      :refused(file) => {
        if model.find((file, none)) is some(at) { model[at].1 = :refused("no") }
        :refused(file.name, "no")
      }
      :closed(file) => {
        for edit request in model {
          if request.0 == file and request.1 == :open { request.1 = :closed }
        }

        :closed(file.name)
      }
    }

    for news in tabs.hear(message) { told[news.ticket.index] = news.state }
    expect told == model.map(request => request.1)
  }

  for news in tabs.at_exit(is_clean) { told[news.ticket.index] = news.state }
  for edit request in model {
    if request.1 == :open {
      request.1 = if is_clean { :closed } else { :lost }
    }
  }

  expect told == model.map(request => request.1)
}
