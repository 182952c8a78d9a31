# Field Guide to the Bill

A game for two at one keyboard, painted on a canvas as a natural history plate. You are Robin and Jay, dining with seven birds who pay by instinct. On your turn you swap two neighbors and send the saucer round. Your opponent covers what the course still lacks, or pockets the excess. The fuller purse after coffee wins.

The birds start unlabeled, and their captions ink themselves in as you watch. Work a habit out before the ink does, and you're ahead.

| Key | Or click | To |
|-|-|-|
| `a` to `i`, or ← → | a letter on the table's edge | try a swap |
| Space | Clockwise, Counterclockwise | change direction |
| Enter | Send the saucer | make the move |
| `s` | Skip ahead | finish the trip at once |

The field notes under the plate list every payment so far, and Birdsong turns on sound.

    stet run --watch    # serves the page, and prints its address
    stet prove          # proves the claims
    stet test           # runs the tests, for which it needs Chromium
    stet release        # writes the site to site/dist

It's written in Stet, whose pages are experimental. It needs Node 22.15 or later to run, and has been tried only in Chromium.

## Where the brief was silent

- There are twelve courses, of one turn each. They're priced in pairs, so both players face the same prices.
- Players can be swapped like anyone else. The saucer starts empty at the sender's seat, after the swap, and visits all eight others. The opponent passes, which the next bird sees as putting in nothing. The first bird sees the same.
- The Mimic, the Warbler and the Dipper come to every meal, with four of nine other species. Plumage is dealt afresh each time, so an old hand still has to watch.
- A habit has two sides, and each is inked at its third sighting. A bird is named at its fourth sighting if it has shown both sides, and by its sixth in any case. Everything is revealed after coffee.
- Equal purses are a draw. Whoever moves second has seen one more course, so the opener changes with each new meal.
- Each tab has its own meal, which outlasts a reload. A saucer that was on its way has arrived by then.

## What's proved

These hold for any seven species and any moves, after every beak and not only between turns. The claims are in site/src/rules.

- **Every coin is accounted for.** The purses, the saucer and the waiter always have 580 between them. The saucer holds just what was seen to go in, and the waiter has just the prices so far.
- **A habit never changes.** No move or step changes a bird's species, and no purse runs too low for what its owner has to pay. No bird takes a coin that isn't there.
- **The Mimic, the Warbler and the Dipper do as the brief says,** given what the last diner did and what's in the saucer. Telling each bird those facts correctly is only tested.
- **Turns are equal.** A finished meal has six for each player.
- **Nobody reverses the last swap.** A swap moves two neighbors and nobody else, and no allowed swap puts them straight back. Every other swap is accepted, unless the saucer is traveling or the meal is over.
- **The opponent settles.** A player's purse changes only in settling the other's course, and by exactly the difference between the saucer and the price.
- **The fuller purse wins,** and only after coffee.
- **Birds start unlabeled.** A caption's line appears exactly when that side has been recorded three times or the meal is over, and it's the line for that bird's species.

## What's only tested

- The saucer's route, what each bird is told, and that a trip ends. Generated meals are compared with a plain model.
- The other nine habits, against answers worked out from their captions. Also the deal, and when a bird is named.
- That a saved meal comes back the same.
- That a coin in flight is counted just once.
- The page. Tests play by pointer and keyboard, read back the purses, captions and notes, and try double clicks, reloads and leaving in the middle of a trip.
- The canvas, by sampling pixels of birds, arrows, coins and ink. The words and numerals on it were checked only by eye. The sound is tested for its notes and for not failing, but nobody has listened to it.

## The code

- site/src/rules has the game, with no vars or views. Start at meal.stet.
- site/src/game.stet has the page's state, and the files beside it have its views, words, keys and sound.
- site/src/plate paints the canvas. There are no picture files.

The page uses Stet's look, icons, dialog, shortcuts, toasts, tooltips and data_table. None of its other parts has a job here.
