// Sleeps until a log may have changed.
import tasks
import unix

// The system doesn't report every change, such as one that's made over NFS or behind a link, and
// lags have to be noticed when nothing changes. So no sleep is longer than this.
const longest_sleep = 100ms

pub type Alarm { watcher: unix.Watcher? }

// Watches the folders, and not the logs themselves, so that it hears of a rotation's new file.
pub fn Alarm.new(folders: [Path]) -> Alarm {
  :ok(watcher) = Watch.open() else {
    Log.line("onevote: the system can't watch files, so the logs are polled")
    return Alarm { watcher: none }
  }

  for folder in folders {
    if Watch.add(watcher, folder) is :failed(reason) {
      Log.line("onevote: can't watch {folder.display()} ({reason}), so its log is polled")
    }
  }

  Alarm { watcher }
}

// It doesn't matter which changes are reported, or if some are lost, as every log is looked at.
pub fn Alarm.wait(self) {
  if @watcher is some(watcher) {
    if tasks.limit_waits(longest_sleep, () => Watch.read(watcher)) is :ok(_) | :timed_out { return }
  }

  _ = tasks.sleep(longest_sleep)
}
