// Keeps each tab's backup in the storage that all the site's tabs share.
import browser
import json
import page
import ./rules/backup { Backup }
import ./rules/record { Record, Stamp }

const prefix = "meal-of-tab-"

// A page can't tell that another tab has closed, so its backup is kept until it's this old.
const lifetime = 24h * 30

fn key(stamp: Stamp) -> Text { prefix + stamp.tab }

pub fn read(stamp: Stamp?) -> Backup? {
  name = key(try stamp)
  json.try_decode<Backup>(try (Storage.get(:local, name) else cookie(name)))
}

// It's none where the page may have no cookies.
fn cookies() -> Text? {
  document.cookie catch _ { none }
}

fn cookie(name: Str) -> Text? {
  (try cookies()).split_text("; ").filter_map(pair => pair.strip_prefix("{name}=")).first()
}

// If storage is full, a cookie still says that there was a save, though it's too small for a meal.
fn store(stamp: Stamp, backup: Backup) {
  if Storage.set(:local, key(stamp), json.encode(backup)) { return }
  _ = Storage.set(:local, key(stamp), none)
  if cookies() is none { return }
  document.cookie = "{key(stamp)}={json.encode(Backup { ..backup, record: none })}; SameSite=Strict"
}

// The stamp for a tab's next save. Its first save gives the tab a name.
pub fn stamp_after(stamp: Stamp?) -> Stamp {
  last = stamp else return Stamp { tab: page.uuid(), number: 0 }
  Stamp { ..last, number: max(last.number, read(last)?.number else 0) + 1 }
}

pub fn write(stamp: Stamp, record: Record) {
  store(stamp, Backup { number: stamp.number, record, is_showing: true, saved_at: Clock.now() })
}

pub fn has_later(stamp: Stamp?) -> Bool {
  stamp is some(own) and read(own) is some(backup) and backup.number > own.number
}

// Notes that the page is leaving, so that the next visit isn't taken for a duplicate of its tab.
pub fn release(stamp: Stamp?) {
  if stamp is some(own) and read(own) is some(backup) and backup.number == own.number {
    store(own, Backup { ..backup, is_showing: false })
  }
}

// A page that crashes can't say that it has left, but the browser frees its locks. This holds one
// for as long as the task that calls it.
pub fn hold_lock(tab: Str) {
  if not navigator.supports("locks") { return }
  _ = await navigator.locks.request(prefix + tab, LockOptions(mode: :shared), _ => {
    loop { await sleep(24h) }
  }) catch _ {
    none
  }
}

// Releases a backup whose page has crashed. Returns false if that page may still be showing.
pub fn release_if_crashed(stamp: Stamp) -> Bool {
  if not navigator.supports("locks") { return false }
  locks = await navigator.locks.query() catch _ { return false }
  if (locks.held else []).any(lock => lock.name == key(stamp)) { return false }
  backup = read(stamp) else return false
  store(stamp, Backup { ..backup, is_showing: false })
  true
}

pub fn sweep() {
  for name in Storage.keys(:local).filter(name => name.starts_with(prefix)) {
    backup = json.try_decode<Backup>(Storage.get(:local, name) else continue) else continue
    if Clock.now() - backup.saved_at > lifetime { _ = Storage.set(:local, name, none) }
  }
}

// A browser drops a page from its back/forward cache when a message comes for it. So earlier visits
// are loaded afresh, even where nothing can be stored. This lasts as long as the task that calls
// it.
pub fn retire_earlier_visits() {
  visits = BroadcastChannel("visits")
  visits.on_message(_ => {})
  visits.post_message("arrived")
}
