fn ticket(index: Int) -> Ticket { Ticket { request: "request", index } }
fn update(index: Int, state: State) -> Update { Update { ticket: ticket(index), state } }

test "a close that crosses a second offer of the file doesn't close that one" {
  var tabs = Tabs.new()
  tabs.offer("/a", ticket(0))
  expect tabs.hear(:opened("/a")) == [update(0, :open)]

  tabs.offer("/a", ticket(1))
  expect tabs.hear(:closed("/a")) == [update(0, :closed)]
  expect tabs.hear(:opened("/a")) == [update(1, :open)]
  expect tabs.at_exit(true) == [update(1, :closed)]
}

test "a refusal answers the oldest offer, and leaves the next to be accepted" {
  var tabs = Tabs.new()
  for index in 0..2 { tabs.offer("/a", ticket(index)) }
  expect tabs.hear(:refused("/a", "busy")) == [update(0, :refused("busy"))]
  expect tabs.hear(:opened("/a")) == [update(1, :open)]
  expect tabs.hear(:refused("/a", "busy")) == []
  expect tabs.at_exit(false) == [update(1, :lost)]
}

test "a refusal whose reason only looks like a place answers the oldest offer" {
  var tabs = Tabs.new()
  tabs.offer("/a", ticket(0), Place { line: 1, column: 2 })
  reason = each("3\t4\tno", "1\t2 apples", "1")
  expect tabs.hear(tabs.interpret(:refused("/a", reason))) == [update(0, :refused(reason))]
}

type File = a | b

table Spot | place: Place                  | fields: Str {
  top      | Place { line: 1, column: 2 }  | "\t1\t2"
  beside   | Place { line: 1, column: 23 } | "\t1\t23"
}

// The last three are an older application's answers.
type Step =
  | offer(File, Spot?)
  | opened(File)
  | refused(File)
  | closed(File)
  | opened_at(File, Spot)
  | refused_at(File, Spot)
  | closed_at(File, Spot)

fn parsed(line: Str) -> Message { protocol.parse(line) else panic("it isn't a message") }

fn oldest(model: [(File, State?, Spot?)], file: File) -> Int? {
  model.find_where(request => request.0 == file and request.1 is none)
}

// The model keeps each request's file, state and place in one list. No state means no answer yet.
test "Tabs gives the same answers as a plain list of requests" (steps: List<Step>, is_clean: Bool) {
  var tabs = Tabs.new(), model = List<(File, State?, Spot?)>(), told = List<State?>()
  for step in steps {
    message: Message = match step {
      :offer(file, spot) => {
        tabs.offer(file.name, ticket(model.size), spot?.place)
        model.push((file, none, spot))
        told.push(none)
        continue
      }
      :opened(file) => {
        if oldest(model, file) is some(at) { model[at].1 = :open }
        :opened(file.name)
      }
      :refused(file) => {
        if oldest(model, file) is some(at) { model[at].1 = :refused("no") }
        :refused(file.name, "no")
      }
      :closed(file) => {
        for edit request in model {
          if request.0 == file and request.1 == :open { request.1 = :closed }
        }

        :closed(file.name)
      }
      :opened_at(file, spot) => {
        if model.find((file, none, spot)) is some(at) {
          model[at].1 = :refused("the application doesn't understand places")
        }

        parsed("opened {file.name}{spot.fields}")
      }
      :refused_at(file, spot) => {
        if (model.find((file, none, spot)) else oldest(model, file)) is some(at) {
          model[at].1 = :refused("{spot.fields[1..]}\tno")
        }

        parsed("refused {file.name}{spot.fields}\tno")
      }
      :closed_at(file, spot) => parsed("closed {file.name}{spot.fields}")
    }

    for news in tabs.hear(tabs.interpret(message)) { told[news.ticket.index] = news.state }
    expect told == model.map(request => request.1)
  }

  for news in tabs.at_exit(is_clean) { told[news.ticket.index] = news.state }
  for edit request in model {
    if request.1 == :open {
      request.1 = if is_clean { :closed } else { :lost }
    }
  }

  expect told == model.map(request => request.1)
}
