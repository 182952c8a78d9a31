// Each tab's backup, in the local storage that all the site's tabs share, or else in a cookie.
// keeping.stet says what they're for.
import browser
import json
import page
import ../rules/backup { Backup }
import ../rules/record { Record, Stamp }

const prefix = "meal-of-tab-"

// A page can't tell that another tab has closed, so its backup is kept until it's this old.
const lifetime = 24h * 30

pub fn key(stamp: Stamp) -> Text { prefix + stamp.tab }

pub fn read(stamp: Stamp?) -> Backup? {
  name = key(try stamp)
  json.try_decode<Backup>(try (Storage.get(:local, name) else cookie(name)))
}

// It's none where the page may have no cookies.
fn cookies() -> Text? {
  document.cookie catch _ { none }
}

fn cookie(name: Str) -> Text? {
  (try cookies()).split_text("; ").filter_map(pair => pair.strip_prefix("{name}=")).first()
}

// If storage is full, a cookie still says that there was a save, though it's too small for a meal.
fn store(stamp: Stamp, backup: Backup) {
  if Storage.set(:local, key(stamp), json.encode(backup)) { return }
  _ = Storage.set(:local, key(stamp), none)
  if cookies() is none { return }
  document.cookie = "{key(stamp)}={json.encode(Backup { ..backup, record: none })}; SameSite=Strict"
}

// The stamp for a tab's next save. Its first save gives the tab a name.
pub fn stamp_after(stamp: Stamp?) -> Stamp {
  last = stamp else return Stamp { tab: page.uuid(), number: 0 }
  Stamp { ..last, number: max(last.number, read(last)?.number else 0) + 1 }
}

pub fn write(stamp: Stamp, record: Record) {
  store(stamp, Backup { number: stamp.number, record, is_showing: true, saved_at: Clock.now() })
}

pub fn has_later(stamp: Stamp?) -> Bool {
  stamp is some(own) and read(own) is some(backup) and backup.number > own.number
}

// Notes that the page is leaving, so that the next visit isn't taken for a duplicate of its tab.
pub fn release(stamp: Stamp?) {
  if stamp is some(own) and read(own) is some(backup) and backup.number == own.number {
    store(own, Backup { ..backup, is_showing: false })
  }
}

// Notes the same for a page that has crashed, whichever save it had got to.
pub fn release_crashed(stamp: Stamp) {
  if read(stamp) is some(backup) { store(stamp, Backup { ..backup, is_showing: false }) }
}

pub fn sweep() {
  for name in Storage.keys(:local).filter(name => name.starts_with(prefix)) {
    backup = json.try_decode<Backup>(Storage.get(:local, name) else continue) else continue
    if Clock.now() - backup.saved_at > lifetime { _ = Storage.set(:local, name, none) }
  }
}
