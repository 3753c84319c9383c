// What's saved of her game, when it's saved, and which copy of the street a page takes up.
//
// Her stamps are in local storage, for every tab. Her street is in the tab's session storage, which
// is enough for a reload. But a browser may keep several of a tab's pages alive for Back and
// Forward, and Chromium may give them separate copies of that storage, which never catch up. So
// each save also leaves a backup in local storage, which every page sees alike.
import json { Json }
import page
import storage
import ./address
import ./game
import ./rules/progress { Progress }
import ./rules/route { Level }
import ./rules/save { Logbook, Resumed, Save }
import ./rules/stamps { StampCount }
import ./sound

live saved_stamps = storage.slot("progress", Progress {})
pub live progress = @saved_stamps.value

live saved_street = storage.slot<Save?>("street", none, area: :session, shows_notice: false)

// The street shows this. The usual notice would come each second, and could cover a growl.
pub live is_street_unsaved = @saved_street.has_failed

// A tab's latest save in one town, and which of its pages made it.
data Backup { page_id: Text, saved_at: Moment, save: Save? }
Backup is Json

// What a page leaves in session storage for the tab's next.
data Handover { tab_id: Text, left_at: Moment }
Handover is Json

// Browsers already hold backups under this name.
const backup_prefix = "visit/"

var page_id = page.uuid()
var handover = read<Handover>(:session, "tab")
var tab_id = @handover?.tab_id else page.uuid()

// A view that a reload would reset, such as the Route, takes this as its key.
pub var catch_ups = 0

// The handover is there only while this page is away, so a duplicate of the tab gets its own id.
task hand_over {
  loop {
    _ = Storage.set(:session, "tab", none)
    await Window.wait_for(["pagehide"])
    _ = Storage.set(:session, "tab", json.encode(Handover {
      tab_id: @tab_id,
      left_at: Clock.now(),
    }))

    await Window.wait_for(["pageshow"])
  }
}

// A closed tab leaves its backups behind. No browser keeps a page alive for as long as a day.
task forget_old_backups {
  for key in Storage.keys(:local).filter(key => key.starts_with(backup_prefix)) {
    if read<Backup>(:local, key) is some(backup) and Clock.now() - backup.saved_at < 24h {
      continue
    }

    _ = Storage.set(:local, key, none)
  }
}

pub fn save_stamps(level: Level, stamps: StampCount) {
  @saved_stamps.change(it => it.record(level, stamps))
}

// The clock and the tempers change at each frame, so they wait for the next second, or for a growl,
// a snap or a step away. All else is saved at once.
task save_changes {
  restart on Logbook { ..Logbook.of_round(game.round), peeking_ms: 0 },
    game.round.seconds(),
    game.peek.slot().mood,
    game.place

  save_street()
}

fn save_street() {
  save = Save.of_street(address.town, game.round, game.peek)
  @saved_street.set(save)
  backup = Backup { page_id: @page_id, saved_at: Clock.now(), save }

  // If there's no room, an older backup mustn't pass for the latest.
  if not Storage.set(:local, backup_key(), json.encode(backup)) {
    _ = Storage.set(:local, backup_key(), none)
  }
}

// A page is either loaded anew, or brought to life again by Back or Forward, just as she left it.
type Arrival = loaded | revived

// The backup wins if it has work that the page doesn't know of. A loaded page knows what's in its
// session storage, which dates from the handover, and a revived one knows what it saved itself.
fn newer_backup(arrival: Arrival) -> Backup? {
  backup = try read<Backup>(:local, backup_key())
  is_newer = match arrival {
    :loaded => backup.saved_at > try @handover?.left_at
    :revived => backup.page_id != @page_id
  }

  if is_newer { backup } else { none }
}

pub fn opening_street() -> Resumed {
  resume_or_deal(
    if newer_backup(:loaded) is some(backup) { backup.save } else { @saved_street.value }
  )
}

task catch_up_when_revived {
  loop {
    await Window.wait_for(["pageshow"])
    if newer_backup(:revived) is some(backup) { catch_up(backup.save) }

    // Another town may have taken this one's place in session storage.
    save_street()
  }
}

// Takes the street up where another page left it, as a reload would.
fn catch_up(save: Save?) {
  sound.cut_off()
  @saved_stamps.read_again()
  game.take_up(resume_or_deal(save))
  @catch_ups += 1
}

// There's no save after the knock, and one that's damaged or for another town counts as none.
fn resume_or_deal(save: Save?) -> Resumed {
  if save?.resume(address.town, @progress) is some(resumed) { return resumed }
  game.fresh_street(@progress.furthest(), address.town else Random.below(1_000_000_000))
}

// Each town has its own backup, since she may go Back by way of another town.
fn backup_key() -> Text {
  "{backup_prefix}{@tab_id}/{address.town?.text() else "none"}"
}

fn read<T: Json + Owned>(area: page.StorageArea, key: Str) -> T? {
  json.try_decode<T>(try Storage.get(area, key))
}
