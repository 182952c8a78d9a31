# Field Guide to the Bill

This is a game for two people at one keyboard, painted on a web page as a natural history plate. You are Robin and Jay, and you dine with seven birds who pay by instinct. You study their habits, and then rearrange the table so that the shortfall lands on your friend. The fuller purse after coffee wins.

## How a turn goes

A meal has twelve courses, and each course is one turn.

1. You swap two neighbors, who may include either player.
2. You send the empty saucer round from your own seat, clockwise or the other way.
3. It visits the other eight diners. Each bird puts coins in, takes some out or passes, as its habit says. Your opponent passes.
4. Your opponent covers what the course still lacks, or pockets the excess, and the waiter takes the price.

The birds start with only a number. As you watch a bird, its habit is inked into its caption, and somewhere from the fourth course to the sixth it gets its name. If you work it out sooner, you can pencil in a guess, forecast a move by that guess, and win a prize when the bird is named.

## Play a first turn

You need Stet, and Node 22.15 or later. Stet's pages are experimental, and this one has been tried only in Chromium. Run this command in the project's folder, and open the address that it prints in a new tab.

    stet run --watch

Each plate has different birds, but these steps go the same way on all of them.

1. The page says "Robin, pick a letter to swap two neighbors." Both purses have 80 coins.
2. Press `a`. The page says "Robin swaps No. 1 and No. 2. Which way round?"
3. Press Enter to send the saucer clockwise. Watch it go round, or press `s` to skip ahead.
4. The page says "Jay, pick a letter to swap two neighbors." Robin still has 80, and the waiter has 11. Jay has settled the difference between those 11 and what the birds paid.

The field notes under the plate list every payment and prize so far, and Birdsong turns on the sound.

| To | Press | Or click |
|-|-|-|
| Try a swap | `a` to `i`, or ← → | a letter on the table's edge |
| Change direction | Space | Clockwise, Counterclockwise |
| Make the move | Enter | Send the saucer |
| Finish the trip at once | `s` | Skip ahead |
| Open the key to the species | `k` | Key and guesses |
| Guess at a bird | `1` to `7` | its caption, or on a phone the bird |
| Pencil a guess in, or rub it out | Tab and Enter, in the key | a species, or Rub out |
| Forecast the move that you're trying | `p` | Forecast |
| End the meal early | `w` | Call for coffee |

## Rules that must always hold

- All 580 coins are accounted for in plain sight.
- A bird's habit never changes during a meal, and no guess changes what a bird does.
- Both players get equal turns and face the same prices, whoever calls for coffee.
- Nobody may reverse the last swap.
- Nothing gives a species away. Two meals with the same moves, payments and ink so far have the same captions and key, and give the same answers to the same guesses and forecasts.
- When the guesses are right, a forecast is exactly what then happens.
- Each prize is paid exactly once.
- Nobody pays for a course that was struck off, and only a call for coffee strikes one off.
- No way of leaving the page and coming back undoes a move or a call, within the [four limits](#the-four-limits) below.

## The other rules

These add to the brief, which is SPEC.md.

### The table

- The Mimic, the Warbler and the Dipper come to every meal, with four of nine other species. Plumage is dealt afresh each time, so it's no guide.
- The saucer starts from the sender's seat as it is after the swap. The first bird, and the one after the opponent, see the last diner as having put in nothing.
- The Dipper takes 3, and the Mimic copies a theft, only as far as the saucer goes. If it's empty they pass, which doesn't count toward the line about stealing.
- Courses are priced in pairs, and equal purses are a draw.
- Whoever moves second has seen one more course, so the opener changes with each new meal, and gets nothing extra.
- New meal asks first, except before the first move and after coffee. It clears any guesses, forecasts and call.

### How a bird gets its name

- A habit has two sides, and a caption has a line for each. A line is inked at the third sighting of its side.
- A bird is named at its fourth sighting if it has shown both sides, and by its sixth in any case. Everything else is revealed after coffee.
- Until a bird has something in ink, its caption only lists what it paid. From then on, the dots on a blank line count that line's sightings.

### Guesses and forecasts

- The key opens at any time, and gives all twelve species with both lines, in one fixed order. Nothing that's done in it tries or sends a move, and a trip goes on behind it.
- While choosing a move, the mover may pencil a species on any unnamed bird, change it or rub it out. Giving a species to a second bird takes it off the first.
- Each player has their own guesses. Only the mover's show, until that turn's last coin has landed, but they needn't be secret from someone who watches the screen.
- Once a name is inked, all guesses at that bird or of that species go, and no more can be made.
- A forecast shows what each diner would do on the move that's being tried, and what the opponent would cover or pocket, leaving prizes out. A named bird acts by its name, and any other by the mover's guess, even against an inked line. The forecast stops at the first bird with neither.
- Three different moves may be forecast in a turn, including any that stop early, and none carries over. Returning to one shows it free, by the guesses as they now are. Any legal move may be sent.

### Prizes

- When its sightings name a bird, the waiter pays 2 coins for the older or only right guess at it, and 1 for the other. The caption credits whoever won the 2. A wrong guess costs nothing, and a bird that's only revealed after coffee earns nothing.
- A player's guesses count as they stood when that player last sent the saucer. Each dates from the first of their unbroken run of sends that had it. One that dates from after either of the bird's lines was inked earns nothing.
- The waiter pays once he has taken that course's price, in the order of the birds' numbers. Until the prizes have landed, the bill keeps that course, marked "paid". After Coffee, the verdict and the last captions wait for them too.

### Calling for coffee

- While choosing a move in any course before Fruit, the mover may call for coffee. The page says what will happen, and asks whether both agree. There's one call in a meal, and it can't be taken back.
- As soon as both players have had equal turns, the waiter brings Fruit and then Coffee, at 12 each, and strikes off the courses between. If the opener calls, Fruit is due at once. If the other player calls, the course that's due is played first at its own price, so a call in Pudding strikes nothing off.
- Calling isn't a move. The mover keeps the turn, the swap being tried, their guesses and the forecasts used. A forecast goes by the price that's then due.
- The bill counts only the courses that are served, as in "course 5 of 6". The field notes say who called, and which courses were struck off.

### The screen

- A small screen shows only the middle of the plate, and has the captions and the course's number as text below it.
- A wide, short window has the controls beside the table. So does a phone that's held sideways, so that a trip can be watched without scrolling. That's any window from 560 to 1,139 pixels wide and under 500 high.
- With forced colors, whatever is chosen has the system's highlight, the barred letter is struck through, and only the mover's purse has a frame. The plate keeps its own colors.
- If the browser restarts its graphics, the plate comes back by itself, and a trip goes on.

### Keeping the meal

- Each tab has its own meal, which ends with the tab. A tab that's duplicated at the table has its own copy from then on.
- However a tab reloads or comes back, even in mid-turn or before the first move, it shows its latest meal. That includes the guesses, their dates, the forecasts used and any call. A saucer that was on its way has arrived by then.
- A meal that was saved before there were guesses or calls opens with none. One that can't be read gives way to a new meal.
- Each save has a backup in the site's local storage, which is dropped after 30 days. If that storage is full, a cookie counts the saves until the browser closes.

### The four limits

- **If storage is full,** the page may be unable to get the latest meal. It then says so, shows no table, and offers a new meal. The visit where it was last played may still have it.
- **If storage is blocked,** the page says that it can't save, and deals a new meal each time that it's loaded. That includes going Back to it once the game has been opened again, in any tab.
- **A tab that's duplicated while it's on another page** can't be told from the first. Either takes up the meal where the other left it, until both show the game at once.
- **On a site without HTTPS,** other than localhost, a visit that has crashed looks like a second tab that's still open. Going Back to an earlier visit may then show an older meal, and the page can't tell.

## What is proved

The proofs cover the rules, and what the plate is told to paint. They hold for any seven species and any moves, after every beak, and whether a trip is watched, skipped or replayed.

- **Every coin is accounted for.** The purses, the saucer and the waiter always have 580 between them, and each has just what the payments and prizes so far leave it.
- **Each bird keeps its species, and follows its habit at every visit.** It can always afford to, and never takes a coin that isn't there. The Mimic, the Warbler and the Dipper do as the brief says.
- **A trip reaches each of the other eight diners once,** in order. The opponent passes, and then settles exactly the difference between the saucer and the price.
- **Nobody reverses the last swap,** and every other swap is accepted while a move is being chosen.
- **The players have equal turns, starting purses and prices.** The fuller purse wins, once Coffee is paid for and no coin is left to move.
- **Lines and names are inked just when the rules above say, and no caption lies.** That proof trusts a handwritten list of what each line means, in promises.stet.
- **Captions, guesses and forecasts give no species away.** A caption tells two species apart only by what's in ink, and guesses and forecasts can't depend on what an unnamed bird really is.
- **A guess is accepted just when the rules allow it.** It takes that species off any other bird, and changes no other guess. A move is sent with the guesses as they stand.
- **A forecast goes by the names and guesses, and with right guesses it's exactly what then happens.** Three different moves can be asked about in each turn, and asking again is free.
- **Each prize is paid exactly once,** is worth what the rules give, and lands before the next move or the verdict. The credit goes to a player who was paid the 2.
- **A call for coffee is accepted just when the rules allow it,** and the page's call waits for a yes in a dialog. Fruit then comes as soon as turns are equal, and nobody pays for a course that was struck off. With no call, all twelve are served in order.
- **A saved record has the meal's moves and any call.** Replaying it makes them again in order, and stops early only at a move that isn't allowed.
- **A page that arrives chooses the later of its tab's record and the backup,** or neither if the later is missing. If the backup says that another page is showing that meal, it starts from its own record.
- **The plate is told to paint all 580 coins once each,** with the right number by each pile. The bill has the right course and price, and the cloth has a number for each payment of the latest course or a forecast. Where captions are painted, each bird has its own, with just the lines and name that have been inked.

## What is only tested

- **The page's buttons, keys and sentences** are played by pointer and keyboard, and read back. That covers the wording of the verdict, credits, guesses and forecasts, the text on a small screen, and that nothing but the dialog calls for coffee.
- **The key and the rest of the page give no species away.** Tests compare plates that have looked alike, screen for screen, and check that the dots show just a caption's counts.
- **Guesses and forecasts pass from turn to turn as they should.** Each player gets their own guesses back, and they go when a name is inked. A forecast shows only for a move that was asked about, by the latest guesses. A call leaves these and the swap being tried as they were.
- **The canvas shows what it was told to paint, for the right meal and moment.** On one plate, tests count the coins from the pixels, watch one fly, and read a few of the words. They also check that a step's coins have all landed when it ends, and that no stack's top is hidden at rest, on a screen of 360 pixels or more.
- **The layouts fit and can be read.** Tests try both sides of their boundaries, fourteen sideways screens, forced colors and restarts of the graphics.
- **The meal is kept.** That covers the browser's storage, saving the guesses and forecasts, numbering the saves, and telling a duplicate from a crash. Every page test compares the meal with what's saved after each event. Scripts try Back, Forward, a duplicated tab, a crash, and full and blocked storage.
- **Every deal has seven species, with the three regulars.** All 3,999 plates are tried.
- **The sound has the right notes, and stops when a trip is cut short.** Nobody has listened to it.

Generated meals, with their guesses, prizes and calls, are also compared with plain models.

## Working on the code

    stet prove          # proves the claims
    stet test           # runs the tests, for which it needs Chromium
    stet test --scripts # also runs the scripts in site/test
    stet release        # writes the site to site/dist

- site/src/rules has the game, with no vars or views. Start at meal.stet. trip.stet and promises.stet are for the proofs alone. They repeat the rules on purpose, as do the numbers that are written out in claims.
- site/src/game.stet has the page's state, and the files beside it have its views, words, keys and sound.
- site/src/keeping saves the meal and brings it back. The top of keeping.stet says how.
- site/src/plate paints the canvas, with no picture files.
- site/layouts.css names the four layouts, and has the sizes at which each is used.
- site/src/rules/samples.tests has the meals that tests share, and site/src/helpers.tests has their helpers for the page. site/test has scripts for what a page test can't bring about.

The page uses Stet's look, icons, dialog, tabs, shortcuts, toasts, tooltips and data_table. None of its other parts has a job here.
