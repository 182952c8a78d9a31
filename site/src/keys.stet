// The keyboard, which both players share.
import browser
import widgets/shortcuts { Command }
import ./coffee
import ./game
import ./rules/players { WildFigure }
import ./rules/seating { Direction, Gap, seat_count }
import ./species_key
import ./wording

pub type Action =
  | pick(Gap)
  | step(Direction)
  | turn_round
  | forecast
  | send
  | skip_ahead
  | call_for_coffee
  | open_key
  | guess(WildFigure)

pub live listed: List<Command<Action>> = [
  Command { id: :step(:clockwise), label: "Try the next pair", keys: "right" },
  Command { id: :step(:counterclockwise), label: "Try the pair before", keys: "left" },
  Command { id: :turn_round, label: "Change the direction", keys: "space" },
  Command { id: :forecast, label: "Forecast the move", keys: "p" },
  Command { id: :send, label: "Send the saucer", keys: "enter" },
  Command { id: :skip_ahead, label: "Skip ahead", keys: "s" },
  Command { id: :open_key, label: "Open the key", keys: "k" },
  Command { id: :call_for_coffee, label: "Call the waiter for coffee", keys: "w" },
]

live letters = List.filled_by(seat_count, gap => Command {
  id: Action.pick(gap),
  label: "Try a pair",
  keys: wording.letter(gap),
})

live numbers = species_key.guessable.map(figure => Command {
  id: Action.guess(figure),
  label: "Guess at a bird",
  keys: "{figure + 1}",
})

var listener = shortcuts.Listener()

pub fn press(event: KeyEvent) {
  // A dialog keeps its keys only while the focus is in it.
  if species_key.is_open { return }

  // A button that has the focus keeps the two keys that press it.
  if event.key is "Enter" | " " and document.query_selector("button:focus") is not none { return }

  match @listener.press(event, @listed + @letters + @numbers) else return {
    :pick(gap) => game.choose_gap(gap)
    :step(way) => game.step_gap(way)
    :turn_round => game.choose_direction(game.direction.reversed())
    :forecast => game.ask_forecast()
    // Enter may still be held down from closing the key.
    :send => if not event.repeat { game.send() }
    :skip_ahead => game.skip_ahead()
    :call_for_coffee => return coffee.propose()
    :open_key => return species_key.open()
    :guess(figure) => return species_key.open(at: figure)
  }

  if game.gap is some(gap) { Window.focus("swap-{gap}") }
}

// Takes the focus off a button whose work is done, so that Enter and Space are the game's again.
pub fn return_to_game() { Window.focus("turn") }
