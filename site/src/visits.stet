// A browser may keep several of a tab's pages alive for Back and Forward. This tells each of them
// whether she has had its town on another since, and how she left the street there.
//
// The records are in local storage, since Chromium may give those pages separate copies of the
// tab's session storage, and never bring them up to date.
import json { Json }
import page
import ./rules/save { Save }

pub data Visit { page_id: Text, saved_at: Moment, save: Save? }
Visit is Json

const prefix = "visit/"

var page_id = page.uuid()
var tab_id = Storage.get(:session, "tab") else page.uuid()

// The id is left for the tab's next page only as this one goes, so a duplicate tab doesn't get it.
task hand_on_tab_id {
  loop {
    _ = Storage.set(:session, "tab", none)
    await Window.wait_for(["pagehide"])
    _ = Storage.set(:session, "tab", @tab_id)
    await Window.wait_for(["pageshow"])
  }
}

// A closed tab leaves its records behind. No browser keeps a page alive for as long as a day.
task forget_old_visits {
  for key in Storage.keys(:local).filter(key => key.starts_with(prefix)) {
    if load(key) is some(visit) and Clock.now() - visit.saved_at < 24h { continue }
    _ = Storage.set(:local, key, none)
  }
}

// Each town has its own record, since she may go Back by way of another town.
fn key_for(town: Int?) -> Text { "{prefix}{@tab_id}/{town?.text() else "none"}" }

fn load(key: Str) -> Visit? { json.try_decode<Visit>(try Storage.get(:local, key)) }

pub fn record(town: Int?, save: Save?) {
  visit = Visit { page_id: @page_id, saved_at: Clock.now(), save }

  // If there's no room, an older record mustn't pass for the latest.
  if not Storage.set(:local, key_for(town), json.encode(visit)) {
    _ = Storage.set(:local, key_for(town), none)
  }
}

// This tab's latest visit to the town, unless that was on this page.
pub fn later_visit(town: Int?) -> Visit? {
  visit = try load(key_for(town))
  if visit.page_id == @page_id { none } else { visit }
}
