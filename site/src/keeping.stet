// The one bookmark that the browser keeps, for whichever tab was played in last.
import browser
import storage
import ./rules/bookmark { Bookmark, Snapshot, Visit }

const slot_name = "journey"

// A notice of a failed save would come back with every change of aim.
live saved = storage.slot(slot_name, Bookmark { level: :morning }, shows_notice: false)

pub fn last_visit() -> Visit { @saved.value.open() else Visit(:morning) }

pub fn keep(visit: Visit) {
  @saved.set(Bookmark(visit))

  // The last bookmark would take back this move, or bring back a journey that's gone. A browser
  // that has no room can still remove it.
  if @saved.has_failed { _ = Storage.set(:local, slot_name, none) }
}

// The last leap of a journey was kept as he made it. Now that it has ended, this leaves just its
// meadow, unless another tab has been played in since.
pub fn close(ended: Visit) {
  last_leap = Bookmark { level: ended.level, snapshot: Snapshot(ended.game, ended.gaze) }
  @saved.read_again()
  if @saved.value == last_leap { keep(ended) }
}

// Back can wake this page as it was left, after its tab has played on in a later copy of the page.
task reload_if_left_behind {
  loop {
    await Window.wait_for(["pagehide"])
    left = Storage.get(:local, slot_name)
    await Window.wait_for(["pageshow"])
    if Storage.get(:local, slot_name) != left { window.location.reload() }
  }
}
