// Keeps each tab's meal, however the tab leaves the game and comes back. It takes five things:
//
// - The tab's storage has the meal's record, stamped with a name for the tab and the save's number.
//   But a page that comes back may be handed an old copy of it, and a duplicated tab starts with a
//   copy too.
// - The site's storage, which every page sees afresh, has a backup under the tab's name. That shows
//   up an old copy. It also says whether a page is showing the meal, which shows up a duplicate.
// - A cookie stands in for the backup when the site's storage is full. It has no room for the meal,
//   but it tells a page that it's behind.
// - A lock is held by the page that's showing the meal. A page that crashes can't say that it has
//   left, but the browser frees its lock.
// - A channel has the browser drop earlier visits from its back/forward cache, so that they arrive
//   afresh even where nothing can be stored.
//
// site_storage.stet has the backup and the cookie, and other_pages.stet the lock and the channel.
// ../rules/backup.stet works out where a page stands on arrival.
import browser
import storage
import ../rules/backup { Kept }
import ../rules/record { Record, Stamp, random_plate }
import ./other_pages
import ./site_storage

live tab_storage = storage.slot("meal", Record { plate: 1, opener: :robin }, area: :tab)

var kept = look_for_meal(@tab_storage.found)

// The meal that the page arrived with, and from then on the last that was saved.
pub live record = @kept.record
pub live is_behind = @kept.standing == :behind

tested claim if @tab_storage.found is some(found) { found == @record }

fn look_for_meal(in_tab: Record?) -> Kept {
  found = in_tab else Record { plate: random_plate(), opener: :robin }
  Kept.on_arrival(found, site_storage.read(found.stamp))
}

// Saves this as the tab's latest meal. A tab with no name of its own is given one.
pub fn save(latest: Record) {
  stamp = site_storage.stamp_after(@kept.own_stamp())
  write_to_tab(latest, stamp)
  site_storage.write(stamp, @record)
}

fn write_to_tab(latest: Record, stamp: Stamp) {
  @kept = Kept { record: Record { ..latest, stamp }, standing: :up_to_date }
  @tab_storage.set(@record)
}

// Begins to keep the meal that the page has opened, so that even a plate that has just been dealt
// outlasts a reload.
pub fn begin(opened: Record) {
  site_storage.sweep()
  match @kept.standing {
    :up_to_date => save(opened)
    :behind => {}
    :contested(stamp) => if await other_pages.has_crashed(stamp) {
      take_over(stamp)
    } else {
      go_on_as_duplicate()
    }
  }
}

// Goes on as the tab whose page crashed. The stamp is written again, in case a move was saved under
// a new name before the lock answered.
fn take_over(stamp: Stamp) {
  site_storage.release_crashed(stamp)
  write_to_tab(@record, stamp)
  resume()
}

fn go_on_as_duplicate() {
  if @kept.standing is :contested(_) { save(@record) }
}

// Plays on from what this page has, unless the tab has saved something later.
fn resume() {
  if site_storage.has_later(@kept.own_stamp()) { @kept.standing = :behind }
  if @is_behind { window.location.reload() } else { save(@record) }
}

// A page that leaves before the lock has answered is taken for a duplicate, which harms no other
// tab.
fn leave() {
  go_on_as_duplicate()
  site_storage.release(@kept.own_stamp())
}

task hold_lock {
  restart on @kept.own_stamp()?.tab

  if @kept.own_stamp() is some(stamp) { await other_pages.hold_lock(stamp) }
}

task follow_visits {
  other_pages.retire_earlier_visits()

  // The next page may start before this one hears pagehide, and some browsers have only that.
  window.on_beforeunload(_ => leave())
  window.on_pagehide(_ => leave())
  loop {
    shown = await window.next_pageshow()
    if shown.persisted { resume() }
  }
}
