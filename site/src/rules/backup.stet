// A tab that comes back to the game may be handed an old copy of its own storage. So each save has
// a backup where every page sees it afresh, and this chooses between the two.
import json { Json }
import ./record { Record }

pub data Backup {
  // The number of the tab's last save.
  number: Size,
  // It's none if there was no room for it.
  record: Record?,
  // Whether a page is showing that meal now.
  is_showing: Bool,
  saved_at: Moment,
}

pub Backup is Json { is_saved = true }

// The record to play on from. It's none if the tab has a later one that can't be had.
pub fn latest(own: Record, backup: Backup?) -> Record? {
  // A tab that comes back plays on from its last save, or not at all.
  claim if own.stamp is some(stamp) and backup is some(last) and not last.is_showing {
    result == (if last.number > stamp.number { last.record } else { own })
  }

  // A duplicated tab keeps the meal that it was given, and never saves as the tab that it came
  // from.
  claim if own.stamp is not none and backup?.is_showing == true {
    result == Record { ..own, stamp: none }
  }

  // With nothing to compare it with, a tab's own record stands.
  claim if own.stamp is none or backup is none { result == own }

  stamp = own.stamp else return own
  last = backup else return own
  if last.is_showing { return Record { ..own, stamp: none } }
  if last.number > stamp.number { last.record } else { own }
}
