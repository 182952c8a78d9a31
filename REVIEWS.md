# Reviews

## 2027-01-08, at 4f8ab46

One bug was found. No payment, prize, forecast or verdict was wrong.

### The bug: Back rewinds the meal, and the next move saves over the real one

It takes two visits to the game in one tab. It was seen in Chromium 156, on the site from `stet build`.

**Input.** Start on plate 806, with Robin opening.

1. Play a clockwise and c counterclockwise. Soup is due, and Robin has 82 to Jay's 80.
2. Go to another page in that tab, and then to the game's address, as a bookmark would. The meal goes on from Soup.
3. Play h and e counterclockwise. Call for coffee, agree, and play b counterclockwise. The bill says Coffee, course 6 of 6, and Robin has 78 to Jay's 68.
4. Press the browser's Back twice, which returns to the first visit.
5. Play a clockwise, and reload.

**The right answer.** Step 4 shows Coffee, course 6 of 6, at 78 to 68. README.md gives a tab one meal, and says that a call can't be taken back.

**What it did.** Step 4 shows Soup, course 3 of 12, at 82 to 80, with no warning. Three moves and the call are undone, and Call for coffee can be pressed again. Step 5 makes that the saved meal: the reload shows Oysters, course 4 of 12, at 82 to 78, and so does a fresh visit to the address.

It happens whether the other page is on the same site or not. If it's on another site, even a reload straight after step 4 shows Soup. Leaving and pressing Back once, with no second visit, keeps the meal.

### For the owner to decide

- **A call by the player who moves second doesn't bring Fruit at once.** Their course is played first, to keep turns equal. So after nine moves a call is accepted and changes nothing. The question says so beforehand. The ticket has no case for this.
- **New meal doesn't ask before the first move,** even if guesses have been penciled or coffee has been called for. Both are lost.
- **A saved meal that can't be read is replaced without a word.** A save that fails does show a notice.

### What was tried

- 59 random meals were played through the page, with 446 turns, 49 calls, 186 prizes, some 1,100 forecasts, changed guesses, and reloads in mid-turn and mid-trip. Purses, piles, bills, names, guesses, credits, forecasts and verdicts all matched a separate model. That included the words and numbers that were written on the canvas.
- A Coffee with eight prizes was watched to its verdict, and a meal was played in which birds' purses ran down to 0.
- Double clicks on Skip ahead, the call, New meal, How to play and the key, at twelve sizes from 360 to 1920 wide. Keys behind each dialog, after Tab, a click outside it or a dismissed notice. Forty new meals in a row.
- Saves that were cut short, out of range or had too many moves, and full storage.
- Seven slips were planted together in a copy, and `stet prove` still passed. They showed forecasts that nobody had asked for, by old guesses; kept guesses after a name was inked; left guesses out of the record; called for coffee without asking; and put the wrong words in a guess, a credit and the verdict. README.md now says that these aren't proved.

Only Chromium was tried, and nobody listened to the sound.

## 2027-01-08, a second review, at 28b767f

One more bug was found, in the picture. It changes no coin and loses no meal. The code is as it was at the first review, so the bug with Back still stands, and is the worse of the two.

### The bug: the birds, table and stacks vanish when the browser restarts its graphics

A browser may do that at any time, as after a graphics driver resets. Here it was forced, in Chromium 156, on the site from `stet build`. How often players would meet it wasn't measured.

**Input.** Start on plate 806, with Robin opening, at 1366 by 768.

1. Play a clockwise, and then c, h and e counterclockwise.
2. Restart the browser's graphics process, by the DevTools command `Browser.crashGpuProcess`. The canvas gets `contextlost` and then `contextrestored`, and the page goes on running.
3. Play b counterclockwise, watch some of the trip, skip ahead, and try d.

**The right answer.** Once the canvas is restored, the plate looks as it did. SPEC.md has nine painted diners, and every coin "in plain sight".

**What it did.** After step 2 the paper, the table, all nine birds and every stack of coins are gone. A minute later 97% of the canvas is still blank. In step 3 nothing that's painted is ever wiped: a ring of saucers builds up, coins hang in the air, and the piles' numbers and the swapped birds' captions are written over each other until they can't be read.

A reload or a resize brings the plate back, but nothing tells the players so. The purses beside the plate stay right. It happens with the canvas accelerated or not.

### For the owner to decide

- **A caption's dots can give a species away at the first sighting.** They show which of the two lines a sighting counts toward, and the key lists each species' lines in that order. Play a clockwise on plates 1 and 13, with Robin opening. On both, No. 6 comes first and passes the empty saucer. On plate 1 its dot is on the upper line, which only the Mimic's can be. On plate 13 it's on the lower, for the Dipper. On plates 44 and 114 all seven birds pay alike, and No. 4's dots still differ. So a player who knows this can win a prize on more than the birds have shown. README.md says "Nothing gives a species away", and How to play doesn't mention the dots. They may be a fair clue, but if so both players should be told.
- **On a phone that's held sideways, the table doesn't fit the screen.** At 844 by 390 only its top half shows at first, and Send the saucer is some 900 pixels down the page. So a player who has just pressed it can't see the trip without scrolling back.
- **In high-contrast mode (forced colors), the controls don't show what's chosen.** The two directions look the same, and the barred letter looks like the rest. The arrows on the cloth still show the move once a swap is tried.

### What was tried

This review looked at the browser and the device, since the first had checked the sums against a model.

- Some 3,500 random keys and clicks, through dialogs and trips. Nothing threw an error, and 70 reloads along the way each brought back the same bill, purses, captions, guesses, notes and count of forecasts.
- Enter and Space, doubled and held down, on New meal, Call for coffee, How to play, the key and a caption. Neither question was answered yes by accident. Caps Lock, Ctrl and the number pad's Enter.
- Taps on every letter, and double taps or clicks on every bird or caption, at nine sizes from 320 to 1440 wide. None hit the wrong thing or penciled a guess.
- A tab that was hidden and frozen in mid-trip with sound on, a second tab with its own meal, turning and resizing the screen in mid-trip, and a trip that ended behind the key or behind New meal's question.
- Storage blocked outright, which shows a notice and still plays. Dark mode with reduced motion. Two idle minutes, in which the script's memory stayed near 6 MB.

Only Chromium was tried, with phones and touch emulated, and nobody listened to the sound.
