# Field Guide to the Bill

A game for two at one keyboard, painted on a canvas as a natural history plate. You are Robin and Jay, dining with seven birds who pay by instinct. On your turn you swap two neighbors and send the saucer round. Your opponent covers what the course still lacks, or pockets the excess. The fuller purse after coffee wins.

The birds start unlabeled, and their captions ink themselves in as you watch. Work a habit out before the ink does, and you're ahead: pencil in your guess, forecast a move by it, and win a prize when the bird is named.

| Key | Or click | To |
|-|-|-|
| `a` to `i`, or ← → | a letter on the table's edge | try a swap |
| Space | Clockwise, Counterclockwise | change direction |
| `k` | Key and guesses | open the key |
| `1` to `7` | a caption, or on a phone the bird | guess at that bird |
| Tab and Enter, in the key | a species, or Rub out | pencil it in, or rub it out |
| `p` | Forecast | forecast the move that's being tried |
| Enter | Send the saucer | make the move |
| `s` | Skip ahead | finish the trip at once |
| `w` | Call for coffee | end the meal early, if both agree |

The field notes under the plate list every payment and prize so far, and Birdsong turns on sound.

    stet run --watch    # serves the page, and prints its address
    stet prove          # proves the claims
    stet test           # runs the tests, for which it needs Chromium
    stet test --scripts # also runs the scripts in site/test
    stet release        # writes the site to site/dist

It's written in Stet, whose pages are experimental. It needs Node 22.15 or later to run, and has been tried only in Chromium.

## The key, guesses, forecasts and prizes

- **The key** opens at any time, and gives all twelve species with both lines, in one fixed order. Nothing that's done in it tries or sends a move. A saucer that's on its way goes on behind it.
- **Guesses.** While choosing a move, the mover may pencil a species on any unnamed bird, change it or rub it out. Each player has their own, and only the mover's show, until that turn's last coin has landed. They needn't be secret from someone who watches the screen. Giving a species to a second bird takes it off the first. Once a name is inked, all guesses at that bird or of that species go, and no more can be made.
- **Forecasts** show what each diner would do on the move that's being tried, and what the opponent would cover or pocket, leaving prizes out. A named bird acts by its name, and any other by the mover's guess, even against an inked line. A forecast stops at the first bird with neither.
- Three different moves may be forecast in a turn, and one that stops early counts. None carries over. Returning to one shows it free, by the guesses as they now are. Any legal move may be sent.
- **Prizes.** When a bird is named, the waiter pays 2 coins for the older or only right guess at it, and 1 for the other. He pays once he has taken that course's price, in the order of the birds' numbers. The bill keeps that course, marked "paid", until they've landed. The caption credits whoever won the 2.
- A player's guesses count as they stood when that player last sent the saucer. Each dates from the first of the unbroken run of their sends that had it. One that dates from after either of the bird's lines was inked earns nothing, and a wrong one costs nothing.
- A reload keeps the guesses, their dates and the forecasts used, even in mid-turn. New meal clears them. A meal that was saved before there were guesses opens with none.

These must always hold:

- Nothing gives a species away. Two meals that have looked alike so far give the same key, and the same answers to the same guesses and forecasts.
- Two meals with the same moves, payments and ink so far have the same captions.
- When the guesses are right, a forecast is exactly what then happens. No guess changes what a bird does.
- All 580 coins stay in plain sight, and each prize is paid exactly once.

## Calling for coffee

- While choosing a move in any course before Fruit, the mover may call for coffee. The page asks whether both agree. There's one call in a meal, and it can't be taken back.
- The waiter brings Fruit and then Coffee, at 12 each, as soon as he can, and strikes off the courses that he passes over.
- **"As soon as he can" is taken to mean once both players have had equal turns,** since the brief promises those. If the opener calls, Fruit is due at once. If the other player calls, the course that's due is played first, at its own price. So a call in Pudding is accepted, and strikes nothing off. The page says what will happen before they agree.
- Calling isn't a move. The mover keeps the turn, the swap being tried, their guesses and the forecasts used. A forecast goes by the price that's then due.
- The bill counts only the courses that are served, as in "course 5 of 6". The field notes say who called, and which courses were struck off.
- A bird that's named by its sightings in Fruit or Coffee earns prizes as usual. The verdict waits until they've landed, and so do the captions that are only revealed after coffee, which earn none.
- A reload keeps the call, and a new meal has the full menu. So has a meal that was saved before there were calls.

These must always hold:

- Nobody pays for a course that was struck off, and all 580 coins stay in plain sight.
- A meal in which nobody calls has all twelve courses, at their usual prices.
- Whoever calls, both players get equal turns and face the same prices.

## Where the brief was silent

- The full menu has twelve courses, of one turn each. They're priced in pairs, so both players face the same prices.
- Players can be swapped like anyone else. The saucer starts empty at the sender's seat, after the swap, and visits all eight others. The opponent passes, which the next bird sees as putting in nothing. The first bird sees the same.
- The Mimic, the Warbler and the Dipper come to every meal, with four of nine other species. Plumage is dealt afresh each time, so an old hand still has to watch.
- A habit has two sides, and each is inked at its third sighting. A bird is named at its fourth sighting if it has shown both sides, and by its sixth in any case. Everything is revealed after coffee.
- Until a bird has a line or its name in ink, its caption lists what it paid, and nothing tells which line a sighting counts toward. From then on, the dots on a blank line count that line's sightings.
- The Dipper takes 3, and the Mimic copies a theft, only as far as the saucer goes. If it's empty they pass, which doesn't count toward the line about stealing.
- Equal purses are a draw. Whoever moves second has seen one more course, so the opener changes with each new meal, and gets nothing extra.
- A phone that's held sideways has the controls beside the table, so a trip can be watched without scrolling. That's any window from 560 to 1,139 pixels wide and under 500 high.
- With forced colors, whatever is chosen has the system's highlight, the barred letter is struck through, and only the mover's purse has a frame. The plate keeps its own colors.
- If the browser restarts its graphics, the plate comes back by itself, and a trip goes on.
- New meal asks first, except before the first move and after coffee.

## Keeping the meal

- Each tab has its own meal, which ends with the tab. It outlasts a reload, even before the first move, and a saucer that was on its way has arrived by then.
- However a tab comes back to the game, it shows its latest meal, with the guesses, forecasts used and call. A tab that's duplicated at the table has its own copy from then on.
- A saved meal that can't be read gives way to a new one.
- Chromium may hand a returning page an old copy of the tab's storage. So each save has a backup in the site's local storage, which is dropped after 30 days. If that's full, a cookie counts the saves until the browser closes.

This must always hold:

- No way of leaving the page and coming back undoes a move or a call.

It has these limits:

- **If storage is full,** the page may be unable to get the latest meal. It then says so, shows no table, and offers a new meal. The visit where it was last played may still have it.
- **If storage is blocked,** the page says that it can't save, and deals a new meal each time that it's loaded. That includes going Back to it once the game has been opened again, in any tab.
- **A tab that's duplicated while it's on another page** can't be told from the first. Either takes up the meal where the other left it, until both show the game at once.
- **On a site without HTTPS,** other than localhost, a visit that has crashed looks like a second tab that's still open. Going Back to an earlier visit may then show an older meal, and the page can't tell.

## What's proved

The proofs cover the rules, and what the plate is told to paint. They don't cover the browser's storage, the buttons and keys, or the page's sentences, such as the verdict, a credit or a forecast's total. Those are only tested.

### The game

These hold for any seven species and any moves, after every beak and not only between turns. The claims are in site/src/rules.

- **Every coin is accounted for.** The purses, the saucer and the waiter always have 580 between them. The saucer holds just what was seen to go in. The waiter has the prices so far, less the prizes that he has paid. Each purse holds what it began with, less what its owner was seen to pay, plus any prizes.
- **A habit never changes.** A bird keeps its species for the whole meal. At every visit it follows its habit, given what the last diner did, what's in the saucer, which stop it is, which way round, and who sits alongside. No guess affects it. It can always afford to pay, and never takes a coin that isn't there.
- **The Mimic, the Warbler and the Dipper do as the brief says.**
- **A trip reaches each of the other eight diners once,** from neighbor to neighbor, the way that it was sent. The opponent passes, and then settles up once. The waiter takes the price, and pays any prizes. These rules hold too for a trip that's skipped or replayed.
- **No caption lies.** All twelve species do what their lines say, and a sighting counts only toward the line that describes it. The proof trusts a handwritten list of what each line means, in promises.stet.
- **Birds start unlabeled.** Each visit is one sighting, and nothing else is. A line appears at its third sighting. The name appears at the bird's fourth if it has shown both sides, and by its sixth in any case. Whatever is still blank is filled in after coffee. The lines and name are those of the bird's true species. Only thefts count toward a line about stealing.
- **A caption tells two species apart only by what's in ink.** Its lines have no counts of sightings until the bird's first ink, and the true counts from then on. That the dots and the text for a phone show just those counts is only tested.
- **Turns are equal.** A finished meal has as many for each player, whoever called for coffee, and six each if nobody did. They start with equal purses, and face the same prices.
- **Nobody reverses the last swap.** A swap moves two neighbors and nobody else, and no allowed swap puts them straight back. Every other swap is accepted while a move is being chosen.
- **The opponent settles.** Prizes aside, a player's purse changes only in settling the other's course, and by exactly the difference between the saucer and the price.
- **The fuller purse wins,** once Coffee has been paid for and no coin is left to move.
- **The record that's saved has all the meal's moves, and any call.** Replaying it deals that plate's birds, and makes the same moves and call in order. It stops early only at a move that isn't allowed. That the record also has the guesses and the forecasts used is only tested.
- **Of a tab's record and its backup, the later is chosen,** or neither if the later is missing. If a page is still showing the backup's meal, the tab keeps its own record, as a duplicate. Numbering the saves, and knowing when a page has left, are only tested.

### Guesses, forecasts and prizes

- **No guess or forecast gives a species away.** They're worked out from what has happened and the names in ink, and can't depend on what an unnamed bird really is. That the key and the rest of the page give nothing away is only tested.
- **A guess is accepted** just while a move is being chosen, and neither the bird nor the species is named. It takes that species off any other bird, and changes no other guess. A move is sent with the guesses as they stand. It's only tested that each player gets their own back, and that they go when a name is inked.
- **With the right guesses, a forecast is exactly what then happens:** the same payments, price and payer. With any guesses, each bird acts by its name or else its guess, and the forecast stops at the first that has neither.
- **Three different moves can be asked about in a turn.** Asking again is free, a fourth is refused, and the next turn has three again. No forecast affects which moves can be sent. It's only tested that a forecast shows for those moves alone, and goes by the mover's latest guesses.
- **Each prize is paid exactly once.** A player wins at most one for each bird, worth just what the rules above give. The waiter can always afford it, and pays before the next move or the verdict. The credit goes to a player who was paid the 2.

### The call for coffee

- **A call is accepted** just while a move is being chosen before Fruit, and nobody has called. It changes only which courses are served, and no later move undoes it. That the swap being tried, the guesses and the forecasts stay is only tested.
- **Fruit comes as soon as turns are equal,** and then Coffee, at 12 each. Every course is either served, in its order, or struck off.
- **Nobody pays for a course that was struck off.** With no call, all twelve are served in order.
- **A bird that's only revealed after coffee earns no prize.**
- **Call for coffee waits for a yes** in a dialog. That nothing else on the page makes the call is only tested.

### The plate

These claims are in site/src/plate. They say which coins and words the plate is told to paint, and not where those land or whether they can be seen.

- **All 580 coins are painted, once each,** at every moment: in a stack, in the saucer or in the air. The number by each pile and on the saucer is the number of coins there. That a stack's picture has the right height is only tested.
- **The bill has the number, name and price of the course that's due,** counting only those that are served. During prizes and after coffee it has the course just paid, and says "paid".
- **Each bird that's painted has its own caption,** with each line and name that has been inked, and none that hasn't. It also has any credit or guess, and its sightings until it's named, but the words of those three aren't proved.
- **The cloth has a number for each payment** of the latest course or of a forecast, with "?" where a forecast stops. After coffee the ribbon has the verdict's sentence.

A narrow screen, or a phone held sideways, leaves the captions, the course's number and "the waiter's" off the plate, and has them as text below it. That text is only tested.

## What's only tested

- What shows on the canvas, and that the page hands the painters the right meal, captions and moment. A test of the layout finds each stack's top clear of the saucer and the letters, at every seat and size of pile. That's while they're at rest, on a screen of 360 pixels or more. On one plate, tests count the coins of every pile and of the saucer from the pixels, watch a coin fly, and sample birds, arrows, ink and pencil. They see that a price and a count are in ink and change when they should, but no test reads the letters.
- That a reload brings back the same meal, call, guesses and forecasts, from a fresh tab, a saved meal, one saved before there were guesses or calls, or an unreadable one. After every event of every page test, two `tested claim`s in game.stet compare the meal with what's saved and with its plate.
- That Back, Forward and the game's address bring back the latest meal. Scripts try drawn routes through an ordinary Chromium's history, a duplicated tab, a crash, and full and blocked storage.
- That the plate comes back whole after the graphics process is crashed: at rest, in a trip, in a hidden tab, on another page, and during a resize or a new deal.
- That forced colors, light and dark, show each control's state and leave it legible. That's measured from the screen's pixels.
- The deal, for all 3,999 plates.
- That a step's coins have all landed when it ends.
- The page and its sentences. Tests play by pointer and keyboard, read back the purses, bills, captions and notes, look for a species named too soon, press every button of a turn by key, and try double clicks and leaving in the middle of a trip.
- The key: its twelve entries, a bird's sightings, and that no key, held Enter or double click in it makes a move. Two plates that have looked alike are compared, screen for screen.
- The sizes of captions at 1366 by 650 and of numerals at 390 wide, and that Jay's tail, the bill's price and the title are clear. That the buttons after coffee are centered. That the table and the turn fit together on fourteen sideways screens.
- The sound, for its notes, for stopping when a trip is cut short, and for not failing. Nobody has listened to it.

Generated meals, with their guesses, prizes and calls for coffee, are also compared with plain models. Pairs of them that differ in one bird have their captions compared, for as long as they've looked alike.

## The code

- site/src/rules has the game, with no vars or views. Start at meal.stet, at pencil.stet for guesses and forecasts, and at menu.stet for what a call strikes off. trip.stet and promises.stet are for the proofs alone, and repeat the rules on purpose.
- site/src/game.stet has the page's state, and the files beside it have its views, words, keys, sound and backups.
- site/src/plate paints the canvas. There are no picture files.
- site/test has scripts for what a page test can't bring about, and chromium.mjs, which drives the browser for them.

The page uses Stet's look, icons, dialog, tabs, shortcuts, toasts, tooltips and data_table. None of its other parts has a job here.
