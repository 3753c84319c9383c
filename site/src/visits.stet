// A browser may keep several of a tab's pages alive for Back and Forward. This tells each of them
// whether she has had its town on another since, and how she left the street there.
//
// The records are in local storage, since Chromium may give those pages separate copies of the
// tab's session storage, and never bring them up to date.
import json { Json }
import page
import ./rules/save { Save }

pub data Visit { page_id: Text, saved_at: Moment, save: Save? }
Visit is Json

// What a page leaves in session storage for the tab's next.
data Handover { tab_id: Text, left_at: Moment }
Handover is Json

const prefix = "visit/"

var page_id = page.uuid()
var handover = read<Handover>(:session, "tab")
var tab_id = @handover?.tab_id else page.uuid()

// It's there only while this page is away, so that a duplicate of the tab gets an id of its own.
task hand_over {
  loop {
    _ = Storage.set(:session, "tab", none)
    await Window.wait_for(["pagehide"])
    _ = Storage.set(:session, "tab", json.encode(Handover {
      tab_id: @tab_id,
      left_at: Clock.now(),
    }))

    await Window.wait_for(["pageshow"])
  }
}

// A closed tab leaves its records behind. No browser keeps a page alive for as long as a day.
task forget_old_visits {
  for key in Storage.keys(:local).filter(key => key.starts_with(prefix)) {
    if read<Visit>(:local, key) is some(visit) and Clock.now() - visit.saved_at < 24h { continue }
    _ = Storage.set(:local, key, none)
  }
}

// Each town has its own record, since she may go Back by way of another town.
fn key_for(town: Int?) -> Text { "{prefix}{@tab_id}/{town?.text() else "none"}" }

fn read<T: Json + Owned>(area: page.StorageArea, key: Str) -> T? {
  json.try_decode<T>(try Storage.get(area, key))
}

pub fn record(town: Int?, save: Save?) {
  visit = Visit { page_id: @page_id, saved_at: Clock.now(), save }

  // If there's no room, an older record mustn't pass for the latest.
  if not Storage.set(:local, key_for(town), json.encode(visit)) {
    _ = Storage.set(:local, key_for(town), none)
  }
}

// This tab's latest visit to the town, unless that was on this page.
pub fn later_visit(town: Int?) -> Visit? {
  visit = try read<Visit>(:local, key_for(town))
  if visit.page_id == @page_id { none } else { visit }
}

// For a page that's loading, a visit that its copy of the session storage is too old to know of.
pub fn missed_visit(town: Int?) -> Visit? {
  (visit, left_at) = (try later_visit(town), try @handover?.left_at)
  if visit.saved_at > left_at { visit } else { none }
}
