// What the players press, and the purses that they're playing for.
import icons { Icon }
import ./coffee
import ./game
import ./plate/layout
import ./rules/players { Player }
import ./rules/seating { Direction, seat_count }
import ./species_key
import ./wording
import ./keys

// These lie over the canvas, on the table's edge between each pair of neighbors.
pub view SwapLetters() {
  <div class="swaps {game.meal.mover().name}" role="radiogroup" aria-label="Neighbors to swap">
    for gap in 0..seat_count {
      at = layout.swap_mark(gap)
      is_barred = not game.meal.seating.can_swap(gap)
      <label
        style.left="{at.x / layout.width * 100.0}%"
        style.top="{at.y / layout.height * 100.0}%"
        data-tip={if is_barred { wording.no_reversing } else { none }}
      >
        <input
          type="radio"
          name="swap"
          id="swap-{gap}"
          aria-label="Swap {wording.pair(game.meal, gap)}"
          checked={game.gap == gap}
          disabled={is_barred}
          on.change={game.choose_gap(gap)}
        />
        {wording.letter(gap)}
      </label>
    }
  </div>
}

// Each of these lies over an unnamed bird's caption, or over the bird where captions are cropped.
pub view GuessButtons() {
  for figure in species_key.guessable {
    seat = game.shown_seating.seat_of(figure)
    <button
      class="plain guess"
      style.--caption-x="{layout.caption(seat).x}"
      style.--caption-y="{layout.caption(seat).y}"
      style.--perch-x="{layout.perch(seat).x}"
      style.--perch-y="{layout.perch(seat).y}"
      on.click={species_key.open(at: figure)}
    >
      <Icon name={icons.pencil}/>
      <span class="sr-only">"Guess at No. {figure + 1}"</span>
    </button>
  }
}

pub view TurnBar() {
  <section id="turn" tabindex="-1" class="turn-bar {game.meal.mover().name}" aria-label="This turn">
    <Purse player={:robin}/>
    <div class="turn">
      <p role="status">
        if game.meal.paid.last() is some(course) and not game.is_traveling {
          <i id="news">"{wording.outcome(course)} "</i>
        }
        <b id="headline">{wording.headline(game.meal, game.gap)}</b>
      </p>
      <div class="buttons">
        if game.meal.is_over() {
          <TurnButton class="primary" on.press={game.start_new_meal()}>"Dine again"</TurnButton>
        } else {
          <SaucerButtons/>
        }
      </div>
      <Aids/>
    </div>
    <Purse player={:jay}/>
  </section>
}

view Purse(player: Player) {
  <p
    class="purse {player.name}"
    class.moving={not game.meal.is_over() and game.meal.mover() == player}
  >
    <span>"{player.title}'s purse "</span>
    <strong>"{game.shown_coins.at(:purse(player.figure))}"</strong>
  </p>
}

view SaucerButtons() {
  <div class="directions" role="radiogroup" aria-label="Which way round">
    <DirectionChoice direction={:clockwise}>
      <Icon name={icons.rotate_cw}/>"Clockwise"
    </DirectionChoice>
    <DirectionChoice direction={:counterclockwise}>
      <Icon name={icons.rotate_ccw}/>"Counterclockwise"
    </DirectionChoice>
  </div>
  <TurnButton class="primary" disabled={game.gap is none} on.press={game.send()}>
    "Send the saucer"
  </TurnButton>
  <TurnButton class="ghost" disabled={not game.is_traveling} on.press={game.skip_ahead()}>
    "Skip ahead"
  </TurnButton>
}

view Aids() {
  <div class="aids">
    <button class="small" on.click={species_key.open()}>
      <Icon name={icons.book_open}/>"Key and guesses"
    </button>
    <TurnButton
      class="small"
      hidden={game.meal.is_over()}
      disabled={game.gap is none or game.forecast is not none}
      on.press={game.ask_forecast()}
    >
      <Icon name={icons.pencil}/>"Forecast ({game.pencil.forecasts_left()} left)"
    </TurnButton>
    <p role="status" hidden={game.meal.is_over()}>
      if game.forecast is some(forecast) {
        <span id="deeds" class="sr-only">{wording.forecast_deeds(game.meal, forecast)}</span>
        <span id="forecast" class="penciled">{wording.forecast(forecast)}</span>
      } else if game.is_choosing {
        <i>{wording.forecasts_used(game.pencil.forecast_moves)}</i>
      }
    </p>
    <button
      class="small"
      hidden={game.meal.is_over()}
      disabled={not game.meal.can_call()}
      on.click={coffee.propose()}
    >
      <Icon name={icons.coffee}/>"Call for coffee"
    </button>
  </div>
}

view TurnButton(on.press, children: view(), ...button) {
  <button
    on.click={
      on.press()
      keys.return_to_game()
    }
    ...
  >
    children()
  </button>
}

view DirectionChoice(direction: Direction, children: view()) {
  <label>
    <input
      type="radio"
      name="direction"
      checked={game.direction == direction}
      disabled={not game.is_choosing}
      on.change={game.choose_direction(direction)}
    />
    children()
  </label>
}
