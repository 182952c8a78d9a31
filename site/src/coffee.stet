// A call for coffee can't be taken back, so both players are asked first.
import widgets/dialog
import ./game
import ./keys
import ./wording

pub action propose() {
  skip if running

  if not game.meal.can_call() { return }
  is_agreed = await dialog.confirm(
    "Do you both agree to call for coffee?",
    detail: wording.call_terms(game.meal.turn()),
    accept: "We both agree",
    decline: "Keep dining",
    is_destructive: true,
  )
  if is_agreed { game.call_for_coffee() }
  keys.return_to_game()
}
