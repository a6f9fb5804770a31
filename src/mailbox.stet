// The folder through which launches reach the owner of one project.
//
//     ./                   locked by the owner
//     log                  the errors of the owner and its application
//     drafts/NAME/         a request that's still being written
//     inbox/NAME/          a request, locked by its launch for as long as that's waiting
//     inbox/NAME/request   the paths to open
//     inbox/NAME/places    the lines and columns, if any path has them
//     inbox/NAME/0, 1, …   the latest answer for each path
//     inbox/NAME/strikes   there once a copy has failed while the request was waiting
//     inbox/NAME/too-late  there once the launch has taken back the paths that have no answer
//
// A launch *takes back* its unanswered files when it stops wanting them. It does so with the mark
// `too-late` if it has to stay, and otherwise by leaving. Its request is *awaited* until then.
//
// The inbox belongs to the project and not to a process, so what one owner leaves unanswered is
// already where the next will look. The system drops a lock when its process ends, so none goes
// stale. No request outlives its launch, and so nothing here has to survive a power cut.
import codec
import io
import json { Json }
import sha256
import system
import ./places { Place, Target }

// A log that passes the first size is cut to the second.
const max_log_bytes = 1 << 20
const kept_log_bytes = 64 << 10

// An owner from an earlier release may be running, so this name has to stay, like the others above.
const taken_back_mark = "too-late"

// What has become of a file. It's `lost` if the copy ended badly while it had the file open, and
// `given_up` if too many copies failed without taking it.
pub type State = open | closed | lost | refused(Text) | given_up

// `copy_id` is the application's process id.
pub data Answer { copy_id: Int, state: State }
pub Answer is Json { is_saved = true }

data Request { paths: List<Text> }
Request is Json { is_saved = true }

// These have a file of their own, since an owner from before there were places may be running, and
// it can't read a Request that has a new field.
data Places { by_index: Map<Int, Place> }
Places is Json { is_saved = true }

// How many failed copies are blamed on one of a request's files. Its later ones haven't been tried
// alone yet, and so have none.
pub data Strikes { index: Int, count: u8 }
pub Strikes is Json { is_saved = true }

// Names one file of one request.
pub data Ticket { request: Text, index: Int }

// `strikes` is none unless the request has waited through a copy's failure.
pub data Entry {
  ticket: Ticket,
  path: Text,
  place: Place? = none,
  answer: Answer?,
  strikes: u8? = none,
}

// Everything goes through the open folder. If someone removes it and a launch makes another, the
// old owner then can't take requests that are meant for the new one.
pub type Mailbox { folder: io.Folder, pub readonly path: Path }

// Opens the mailbox of an application and a project, and makes it if it's missing.
pub fn Mailbox.open(home: Path, app: Str, root: Str) -> Mailbox {
  key = codec.hex(sha256.sha256(concat([app, "\0", root])))
  io.make_private_folders(home, durable: false)

  // Whoever can read a folder can lock it, so this one is private even if `home` wasn't made here.
  path: Path = "{home}/{key}"
  io.make_private_folders(path, durable: false)
  for part in ["drafts", "inbox"] { io.make_folders("{path}/{part}", durable: false) }
  Mailbox { folder: io.Folder.open_to_edit(path), path }
}

// Takes the project's lock, or returns none if another process holds it for all of `wait`.
pub fn Mailbox.try_lock(self, wait: Duration) -> io.Lock? {
  claim if succeeds { (result is not none) == (io.Folder.lock returned _) }

  // It's the mailbox's own lock, and no other process can share it.
  claim io.Folder.subfolder never called
  claim before io.Folder.lock(_, _, is_shared) { not is_shared }

  try_lock(@folder, wait)
}

// Whether the project had no owner at some moment during this call.
pub fn Mailbox.is_vacant(self) -> Bool {
  claim if succeeds { result == (Mailbox.try_lock returned some(_)) }

  @try_lock(0s) is not none
}

pub fn Mailbox.inbox(self) -> Path { "{@path}/inbox" }
pub fn Mailbox.log(self) -> Path { "{@path}/log" }

// An owner's hold on the log. A copy writes to it even once it's been removed, so it's kept open.
pub type OpenLog { file: io.File? }

pub fn Mailbox.open_log(self) -> OpenLog {
  file = @folder.open_to_write("log", create: false) catch e {
    if e.reason is not :missing | :link { fail e }
    return OpenLog { file: none }
  }

  OpenLog { file }
}

// Cuts a large log to its end. That's done in place, which needs no room on the disk, and lets
// those who have it open go on appending to it.
pub fn OpenLog.trim(self) {
  file = @file else return
  size = file.size()
  if size > max_log_bytes and file.read_exact(size - kept_log_bytes, kept_log_bytes) is some(end) {
    file.write_at(0, end)
    file.resize(kept_log_bytes)
  }
}

fn try_lock(folder: io.Folder, wait: Duration) -> io.Lock? {
  claim if succeeds { (result is not none) == (io.Folder.lock returned _) }
  claim every io.Folder.lock(_, _, _) failed e { fails or e.reason is :busy }

  folder.lock(wait) catch io.Error { reason: :busy, .. } { none }
}

// A launch's hold on its request. Dropping it takes back the files that have no answer, even if an
// owner has read the request. Only those that are on their way to a copy may still open.
pub type Posted { name: Text, folder: io.Folder, lock: io.Lock }

// Leaves a request in the inbox, where it appears complete and already locked. Fails if an
// owner is sweeping the drafts for all of `wait`.
pub fn Mailbox.post(self, targets: [Target], wait: Duration = forever) -> Posted {
  // Names sort by time, so that an owner takes the oldest request first.
  name = "{Clock.now().micros()}-{codec.hex(Random.bytes(8))}"
  (paths, by_index) = (targets.map(target => target.path), places_by_index(targets))

  _drafting = @folder.subfolder("drafts").lock(wait, shared: true)  // Keeps `sweep_drafts` away.
  @folder.make_folders("drafts/{name}", durable: false)
  draft = @folder.subfolder("drafts/{name}")
  lock = draft.lock()
  draft.save("request", json.encode(Request { paths }), durable: false)
  if not by_index.is_empty() {
    draft.save("places", json.encode(Places { by_index }), durable: false)
  }

  @folder.rename("drafts/{name}", "inbox/{name}", durable: false)
  Posted { name, folder: @folder.subfolder("inbox/{name}"), lock }
}

fn places_by_index(targets: [Target]) -> Map<Int, Place> {
  claim every index, target in targets { result.get(index) == target.place }

  var by_index = Map<Int, Place>()
  for index, target in targets {
    if target.place is some(place) { by_index[index] = place }
  }

  by_index
}

// Returns the latest answer for one file. Fails if someone has removed the request.
pub fn Posted.answer(self, index: Int) -> Answer? {
  claim if succeeds {
    last read_answer(_, asked) returned found and asked == index and found == result
  }

  answer = read_answer(@folder, index)
  if answer is none and not @folder.exists("request") { fail @folder.error("request", :missing) }
  answer
}

// Takes back the files that have no answer. The request stays, so that those that were accepted can
// still be closed. An owner from an earlier release doesn't notice. The mark is empty, so that it
// fits on a full disk.
pub fn Posted.take_back(self) { @folder.save(taken_back_mark, [], durable: false) }

// Whether an owner has noted that its copy failed while this request was waiting.
pub fn Posted.has_met_failure(self) -> Bool { @folder.exists("strikes") }

fn read_strikes(request: io.Folder) -> Strikes? {
  saved = request.read("strikes") catch io.Error { reason: :missing, .. } { return none }
  json.decode_saved<Strikes>(saved)
}

fn read_places(request: io.Folder) -> Map<Int, Place> {
  // Places that can't be read aren't taken for none.
  claim every io.Folder.read(_, _) failed e { fails or e.reason is :missing }
  claim if succeeds { json.decode_saved<Places> never failed }

  saved = request.read("places") catch io.Error { reason: :missing, .. } { return Map() }
  json.decode_saved<Places>(saved).by_index
}

fn read_answer(request: io.Folder, index: Int) -> Answer? {
  // An answer that can't be read isn't taken for no answer, or its file would be opened twice.
  claim if succeeds and result is none {
    any io.Folder.read(_, name) failed e { name == "{index}" and e.reason is :missing }
  }

  claim if succeeds and result is some(answer) { json.decode_saved<Answer> returned answer }

  saved = request.read("{index}") catch io.Error { reason: :missing, .. } { return none }
  json.decode_saved<Answer>(saved)
}

// Removes a launch's own request, however that went. The lock goes first, or an owner could take a
// half-removed request for one that has no answers yet.
pub fn Mailbox.remove_request(self, take posted: Posted) {
  Posted { name, lock, .. } = take posted
  _ = take lock
  @discard("inbox/{name}")
}

// A launch and an owner may both be removing this, and whatever is left is swept again later.
fn Mailbox.discard(self, path: Str) {
  @folder.remove_tree(path, durable: false) catch _ {}
}

// Removes the drafts of launches that were killed, unless a launch is writing one now.
pub fn Mailbox.sweep_drafts(self) {
  drafts = @folder.subfolder("drafts")
  _lock = try_lock(drafts, 0s) else return
  for name in drafts.list_names() { @discard("drafts/{name}") }
}

// Returns the names of the requests, with the oldest first.
pub fn Mailbox.request_names(self) -> List<Text> {
  // An inbox that can't be listed isn't taken for an empty one.
  claim every io.Folder.list_names(_, _) failed e { fails or e.reason is :missing }
  claim every io.Folder.list_names(_, _) returned names { succeeds and result == names }

  @folder.list_names("inbox") catch io.Error { reason: :missing, .. } { [] }
}

// Whether a request's launch is still there, and hasn't taken its files back. The request is
// removed if its launch has gone.
pub fn Mailbox.is_awaited(self, name: Str) -> Bool {
  claim if succeeds and result {
    Mailbox.is_taken_back(name: name) returned false
      and Mailbox.remove_if_abandoned(name: name) returned false
  }

  claim if succeeds and not result {
    Mailbox.is_taken_back(name: name) returned true
      or Mailbox.remove_if_abandoned(name: name) returned true
  }

  // A launch that's leaving drops its lock, and then removes its mark. If the lock were looked at
  // first, that could all happen between the two looks, and the request would pass for awaited.
  claim before Mailbox.remove_if_abandoned(_, _) { Mailbox.is_taken_back returned _ }

  is_taken_back = @is_taken_back(name)
  is_abandoned = @remove_if_abandoned(name)
  not is_taken_back and not is_abandoned
}

fn Mailbox.is_taken_back(self, name: Str) -> Bool {
  @folder.exists("inbox/{name}/{taken_back_mark}")
}

// Returns whether a request's launch has gone, and removes the request if it has.
fn Mailbox.remove_if_abandoned(self, name: Str) -> Bool {
  // A request is removed only if its lock was free, and no other failure passes for its absence.
  claim before Mailbox.discard(_, _) { try_lock returned some(_) }
  claim if succeeds { result != (try_lock returned none) }
  claim every try_lock(_, _) failed e { fails or e.reason is :missing }
  claim every io.Folder.subfolder(_, _) failed e { fails or e.reason is :missing }

  is_abandoned = (try_lock(@folder.subfolder("inbox/{name}"), 0s)
      is not none) catch io.Error { reason: :missing, .. } {
    return true
  }

  if is_abandoned { @discard("inbox/{name}") }
  is_abandoned
}

// Returns a request's files and their answers so far, or none if its launch has gone. Those that
// have been taken back are left out.
pub fn Mailbox.read_request(self, name: Str) -> List<Entry>? {
  // The entries count only if the launch was still there after they had been read.
  claim if succeeds and result is some(entries) {
    last Mailbox.read_entries(_, asked) returned found
      and last Mailbox.is_taken_back(_, checked) returned is_taken_back
      and asked == name
      and checked == name
      and entries
        == if is_taken_back { found.filter(entry => entry.answer is not none) } else { found }
  }

  claim if succeeds and result is not none {
    after Mailbox.read_entries(_, _) returned _ {
      Mailbox.remove_if_abandoned(name: name) returned false
    }
  }

  // A request is passed over only if its launch has gone.
  claim if succeeds and result is none { Mailbox.remove_if_abandoned(name: name) returned true }

  entries = {
    found = @read_entries(name)
    if @is_taken_back(name) { found.filter(entry => entry.answer is not none) } else { found }
  } catch e {
    if @remove_if_abandoned(name) { return none }
    fail e
  }

  // This comes last. A launch that's still here hadn't begun to remove its answers or its mark.
  if @remove_if_abandoned(name) { none } else { entries }
}

fn Mailbox.read_entries(self, name: Str) -> List<Entry> {
  // Each of the request's paths has an entry, with its own ticket and its own answer.
  claim if succeeds {
    last json.decode_saved<Request> returned request
      and result.map(entry => entry.path) == request.paths
  }

  claim if succeeds {
    every at, entry in result {
      entry.ticket.request == name
        and entry.ticket.index == at
        and any read_answer(_, index) returned answer { index == at and answer == entry.answer }
    }
  }

  claim if succeeds {
    last read_places returned found and every at, entry in result { entry.place == found.get(at) }
  }

  folder = @folder.subfolder("inbox/{name}")
  struck = read_strikes(folder)
  by_index = read_places(folder)
  var entries = List<Entry>()
  for index, path in json.decode_saved<Request>(folder.read("request")).paths {
    ticket = Ticket { request: name, index }
    strikes: u8? = struck.map(file => if file.index == index { file.count } else { 0 })
    place = by_index.get(index)
    entries.push(Entry { ticket, path, place, answer: read_answer(folder, index), strikes })
  }

  entries
}

// Replaces a file's answer. It does nothing if the request has been removed.
pub fn Mailbox.save_answer(self, ticket: Ticket, answer: Answer) {
  claim io.Folder.save called

  // A save to any other path would fail as missing too, and pass for a request that has gone.
  claim before io.Folder.save(_, name, _, _) { name == "inbox/{ticket.request}/{ticket.index}" }
  claim every io.Folder.save(_, _, _, _) failed e { fails or e.reason is :missing }

  path = "inbox/{ticket.request}/{ticket.index}"
  @folder.save(path, json.encode(answer), durable: false) catch io.Error { reason: :missing, .. } {}
}

// Replaces a request's strikes. It does nothing if the request has been removed.
pub fn Mailbox.save_strikes(self, name: Str, strikes: Strikes) {
  (path, saved) = ("inbox/{name}/strikes", json.encode(strikes))
  @folder.save(path, saved, durable: false) catch io.Error { reason: :missing, .. } {}
}
