// What each step sounds like: a diner's own call, and then a clink for each coin.
import ./plate/flight
import ./rules/meal { Meal }

// Times are in seconds from the step's start, and the pitch slides between two frequencies.
pub data Note { start: F64, length: F64, from_hertz: F64, to_hertz: F64 }

// A pentatonic scale, with a pitch for each figure, so that any seating makes a tune.
const voices = [1047.0, 1175.0, 1319.0, 1568.0, 1760.0, 2093.0, 2349.0, 880.0, 784.0]

pub fn of_next_step(meal: Meal, seconds: F64) -> List<Note> {
  transfer = meal.next_transfer() else return []
  clinks = List.filled_by(transfer.count, coin => {
    hertz = 3900.0 + F64(coin % 3) * 340.0
    Note {
      start: flight.landing(coin, transfer.count) * seconds,
      length: 0.09,
      from_hertz: hertz,
      to_hertz: hertz,
    }
  })

  some(:visit(visit)) = meal.next_step() else return clinks
  call(voices[visit.figure], visit.gift) + clinks
}

// A generous bird's call rises, and a thief's falls.
fn call(hertz: F64, gift: Int) -> List<Note> {
  to_hertz = hertz * (1.0 + F64(gift) * 0.1)
  [0.2, 0.33].map(start => Note { start, length: 0.11, from_hertz: hertz, to_hertz })
}
