// Wakes an owner when its inbox changes, so that a request needn't wait for its next round.
import tasks
import unix { Watch, Watcher }

// Linux gives each user only so many watches. An owner that can't get one polls instead.
const poll_interval = 50ms

pub type Doorbell { watcher: Watcher? }

// Call this before the first look at the inbox, or a request could arrive unseen between the two.
pub fn Doorbell.new(inbox: Path) -> Doorbell {
  :ok(watcher) = Watch.open() else return Doorbell.polling()
  if Watch.add(watcher, inbox) is :ok(_) { Doorbell { watcher } } else { Doorbell.polling() }
}

pub fn Doorbell.polling() -> Doorbell { Doorbell { watcher: none } }

// Waits until the inbox may have changed, or the task is canceled. Returns false if the watch has
// broken, as it does when the inbox is removed.
pub fn Doorbell.wait(self) -> Bool {
  watcher = @watcher else {
    _ = tasks.sleep(poll_interval)
    return true
  }

  match Watch.read(watcher) {
    :ok(changes) => not changes.any(change => change.kind is :watch_ended)
    :timed_out | :canceled => true
    :failed(_) | :malformed => false
  }
}
