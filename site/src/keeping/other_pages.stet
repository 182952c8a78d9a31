// The lock and the channel, by which a page deals with the game's other pages. keeping.stet says
// what each is for.
import browser
import ../rules/record { Stamp }
import ./site_storage

// The lock has its backup's name, and is held for as long as the task that calls this.
pub fn hold_lock(stamp: Stamp) {
  if not navigator.supports("locks") { return }
  _ = await navigator.locks.request(site_storage.key(stamp), LockOptions(mode: :shared), _ => {
    loop { await sleep(24h) }
  }) catch _ {
    none
  }
}

// Whether this tab's backup has been left with nobody holding its lock. It's false if the browser
// can't say, as on a site without HTTPS.
pub fn has_crashed(stamp: Stamp) -> Bool {
  if not navigator.supports("locks") { return false }
  locks = await navigator.locks.query() catch _ { return false }
  is_held = (locks.held else []).any(lock => lock.name == site_storage.key(stamp))
  not is_held and site_storage.read(stamp) is not none
}

// A browser drops a page from its back/forward cache when a message comes for it. This lasts as
// long as the task that calls it.
pub fn retire_earlier_visits() {
  visits = BroadcastChannel("visits")
  visits.on_message(_ => {})
  visits.post_message("arrived")
}
