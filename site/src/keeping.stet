// The one bookmark that the browser keeps, for whichever tab was played in last.
import storage
import ./rules/bookmark { Bookmark, Visit }

const slot_name = "journey"

live saved = storage.slot(slot_name, Bookmark { level: :morning })

pub fn last_visit() -> Visit { @saved.value.open() else Visit(:morning) }

pub fn keep(visit: Visit) { @saved.set(Bookmark(visit)) }
