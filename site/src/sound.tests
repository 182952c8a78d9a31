import test_tabs { BrowserTab, becomes_true, wait }
import ./helpers { headline, open_table }

data Ear { notes: List<Note> = [] }

Ear is Speaker {
  fn play(edit self, note: Note) { @notes.push(note) }
}

with test_tabs, Speaker = Ear {}

test "Silence, pressed as the waiter comes, leaves no coin to clink" {
  set_time_limit(120s)
  tab = open_table()
  tab.click("Birdsong")
  for key in ["e", "enter"] { tab.press(key) }
  expect becomes_true(20s, () => headline(tab) == "The waiter takes 11.")
  tab.click("Silence")
  wait(2s)

  // Eight diners have called twice each, and 12 coins have moved before Jay's 5.
  expect Speaker.notes.size == 16 + 12 + 5
}

type Interruption = silence | skip | leave | hide

fn interrupt(tab: BrowserTab, interruption: Interruption) {
  match interruption {
    :silence => tab.click("Silence")
    :skip => tab.click("Skip ahead")
    :leave => for label in ["New meal", "Leave"] { tab.click(label) }
    :hide => tab.hide()
  }
}

test "however a trip is cut short, no note begins more than a tenth of a second later" {
  set_time_limit(120s)
  interruption = each(Interruption.all)
  tab = open_table()
  tab.click("Birdsong")
  for key in ["e", "enter"] { tab.press(key) }
  wait(1400ms)
  interrupt(tab, interruption)
  queued = Speaker.notes.size
  wait(2s)
  expect queued >= 7 and Speaker.notes.size == queued
  expect Speaker.notes.all(note => 0.0 <= note.start <= 0.1)
}
