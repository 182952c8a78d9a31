# Reviews

## 2027-01-08, at 4f8ab46

One bug was found. No payment, prize, forecast or verdict was wrong.

### The bug: Back rewinds the meal, and the next move saves over the real one

It takes two visits to the game in one tab. It was seen in Chromium 156, on the site from `stet build`.

**Input.** Start on plate 806, with Robin opening.

1. Play a clockwise and c counterclockwise. Soup is due, and Robin has 82 to Jay's 80.
2. Go to another page in that tab, and then to the game's address, as a bookmark would. The meal goes on from Soup.
3. Play h and e counterclockwise. Call for coffee, agree, and play b counterclockwise. The bill says Coffee, course 6 of 6, and Robin has 78 to Jay's 68.
4. Press the browser's Back twice, which returns to the first visit.
5. Play a clockwise, and reload.

**The right answer.** Step 4 shows Coffee, course 6 of 6, at 78 to 68. README.md gives a tab one meal, and says that a call can't be taken back.

**What it did.** Step 4 shows Soup, course 3 of 12, at 82 to 80, with no warning. Three moves and the call are undone, and Call for coffee can be pressed again. Step 5 makes that the saved meal: the reload shows Oysters, course 4 of 12, at 82 to 78, and so does a fresh visit to the address.

It happens whether the other page is on the same site or not. If it's on another site, even a reload straight after step 4 shows Soup. Leaving and pressing Back once, with no second visit, keeps the meal.

### For the owner to decide

- **A call by the player who moves second doesn't bring Fruit at once.** Their course is played first, to keep turns equal. So after nine moves a call is accepted and changes nothing. The question says so beforehand. The ticket has no case for this.
- **New meal doesn't ask before the first move,** even if guesses have been penciled or coffee has been called for. Both are lost.
- **A saved meal that can't be read is replaced without a word.** A save that fails does show a notice.

### What was tried

- 59 random meals were played through the page, with 446 turns, 49 calls, 186 prizes, some 1,100 forecasts, changed guesses, and reloads in mid-turn and mid-trip. Purses, piles, bills, names, guesses, credits, forecasts and verdicts all matched a separate model. That included the words and numbers that were written on the canvas.
- A Coffee with eight prizes was watched to its verdict, and a meal was played in which birds' purses ran down to 0.
- Double clicks on Skip ahead, the call, New meal, How to play and the key, at twelve sizes from 360 to 1920 wide. Keys behind each dialog, after Tab, a click outside it or a dismissed notice. Forty new meals in a row.
- Saves that were cut short, out of range or had too many moves, and full storage.
- Seven slips were planted together in a copy, and `stet prove` still passed. They showed forecasts that nobody had asked for, by old guesses; kept guesses after a name was inked; left guesses out of the record; called for coffee without asking; and put the wrong words in a guess, a credit and the verdict. README.md now says that these aren't proved.

Only Chromium was tried, and nobody listened to the sound.
