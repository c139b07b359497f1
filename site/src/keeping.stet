// The one bookmark that the browser keeps, for whichever tab was played in last.
import browser
import storage
import ./rules/bookmark { Bookmark, Snapshot }
import ./rules/visit { Visit }

const slot_name = "journey"

// A notice of a failed save would come back with every change of aim.
live saved = storage.slot(slot_name, Bookmark { level: :morning }, shows_notice: false)

pub fn last_visit() -> Visit { @saved.value.open() else Visit(:morning) }

pub fn keep(visit: Visit) {
  claim before Storage.set(_, _, _) { is_up_to_date returned true }

  if not is_up_to_date() { return }
  @saved.set(Bookmark(visit))

  // The last bookmark would take back this move, or bring back a journey that's gone. A browser
  // that has no room can still remove it.
  if @saved.has_failed { _ = Storage.set(:local, slot_name, none) }
}

// The last leap of a journey was kept as he made it. Now that it has ended, this leaves just its
// meadow, unless another tab has been played in since.
pub fn close(ended: Visit) {
  last_leap = Bookmark { level: ended.level, snapshot: Snapshot(ended) }
  @saved.read_again()
  if @saved.value == last_leap { keep(ended) }
}

// Back can wake this page as it was left, after its tab has played on in another copy of the page.
type Standing = awake | asleep | left_behind

var standing = Standing.awake
pub live is_left_behind = @standing == :left_behind

pub fn is_up_to_date() -> Bool { @standing == :awake }

task reload_if_left_behind {
  while @standing == :awake {
    await Window.wait_for(["pagehide"])
    @standing = :asleep
    left = Storage.get(:local, slot_name)
    await Window.wait_for(["pageshow"])
    @standing = if Storage.get(:local, slot_name) == left { :awake } else { :left_behind }
  }

  // Leaving calls off a reload, and this copy may then be woken again.
  loop {
    window.location.reload()
    await Window.wait_for(["pageshow"])
  }
}
