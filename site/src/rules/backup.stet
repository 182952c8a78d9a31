// A tab that comes back to the game may be handed an old copy of its own storage. So each save has
// a backup where every page sees it afresh, and this chooses between the two.
import json { Json }
import ./record { Record, Stamp }

pub data Backup {
  // The number of the tab's last save.
  number: Size,
  // It's none if there was no room for it.
  record: Record?,
  // Whether a page is showing that meal now.
  is_showing: Bool,
  saved_at: Moment,
}

pub Backup is Json { is_saved = true }

// Where a page stands with its tab's meal.
pub type Standing =
  | up_to_date
  // The tab has a later meal that the page can't get, so this one is neither shown nor saved.
  | behind
  // Another page is said to be showing the meal with this stamp. Either this tab is a duplicate of
  // that page's, or that page has crashed, and only its lock can tell.
  | contested(Stamp)

pub data Kept { record: Record, standing: Standing }

// `in_tab` is what the tab's storage has, which may be older than its backup.
pub fn Kept.on_arrival(in_tab: Record, backup: Backup?) -> Kept {
  // A tab that comes back plays on from its last save, or not at all.
  claim if in_tab.stamp is some(stamp) and backup is some(last) and not last.is_showing {
    spec latest = if last.number > stamp.number { last.record } else { in_tab }
    if latest is some(record) {
      result == Kept { record, standing: :up_to_date }
    } else {
      result == Kept { record: in_tab, standing: :behind }
    }
  }

  // A duplicated tab keeps the meal that it was given, and never saves as the tab that it came
  // from.
  claim if in_tab.stamp is some(stamp) and backup?.is_showing == true {
    result == Kept { record: in_tab, standing: :contested(stamp) } and result.own_stamp() is none
  }

  // With nothing to compare it with, a tab's own record stands.
  claim if in_tab.stamp is none or backup is none {
    result == Kept { record: in_tab, standing: :up_to_date }
  }

  as_found = Kept { record: in_tab, standing: :up_to_date }
  stamp = in_tab.stamp else return as_found
  last = backup else return as_found
  if last.is_showing { return Kept { record: in_tab, standing: :contested(stamp) } }
  if last.number <= stamp.number { return as_found }
  later = last.record else return Kept { record: in_tab, standing: :behind }
  Kept { record: later, standing: :up_to_date }
}

// The stamp that the page's next save follows on from, if the page has a name to save under.
pub fn Kept.own_stamp(self) -> Stamp? {
  if @standing is :contested(_) { none } else { @record.stamp }
}
