import test_tabs { BrowserTab, becomes_true, wait }
import ./helpers { headline, open_table }

data Ear { notes: List<Note> = [] }

Ear is Speaker {
  fn play(edit self, note: Note) { @notes.push(note) }
}

with test_tabs, Speaker = Ear {}

test "Silence, pressed as the waiter comes, leaves no coin to clink" {
  set_time_limit(120s)
  tab = open_table()
  tab.click("Birdsong")
  for key in ["e", "enter"] { tab.press(key) }
  expect becomes_true(20s, () => headline(tab) == "The waiter takes 11.")
  tab.click("Silence")
  wait(2s)

  // Eight diners have called twice each, and 12 coins have moved before Jay's 5.
  expect Speaker.notes.size == 16 + 12 + 5
}
