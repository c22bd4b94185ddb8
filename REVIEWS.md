# Reviews

## 2027-01-08, of d8354d8

**No bug was found.** All of this was tried on the built page in Chromium, with real time and with a
phone's touch screen emulated. No other browser and no real phone was tried.

- 70 whole games on random tundras, at 1280 by 800 and 375 by 667, against a separate model of
  README.md's rules. The bag, gauges, warning, forecast, offers, news, score, best and final table
  always agreed with it. The games had reloads and 259 purchases: 120 in winter, 133 after going
  home and 6 after a disaster.
- A game whose colony reached 20,160, with 676 owls: its speed, chart and sorted table.
- Double clicks and taps on going home, buying, each change of season and the dialogs' buttons, at
  four sizes of window. Also the news's half second, held keys, and keys behind a dialog.
- 17 spellings of a tundra number, edited and cut-off saves, and full or blocked storage.
- Two windows that bought, or left the spring, at the same moment. In eight tries of eight, one move
  was kept, and both windows showed it.

### For the owner to decide

None of these is clearly against the rules, but each could hurt a player.

1. **A tab that's still on the previous version can change a score with no message.** README.md says
   that it skips a spring purchase. On tundra 2, draw eleven, go home, buy the root and go on to
   summer, with 24 lemmings. The previous version shows 33. Send 17 away there, and it shows 16 at
   home and a score of 33. This version then opens that save with 7 at home and a score of 24. Should
   an old page refuse such a save? The same goes for a rollback.
2. **A press that begins on the dimmed "Risk a draw" counts if it's held past the half second.** On
   tundra 2, draw the eighth token, press Space or the mouse again about 100 ms later, and let go
   500 ms after that. The risk is taken. Browsers count the release, and by then the warning has
   had its time, but README.md says "An ignored press isn't carried out later."
3. **With full storage, the message covers a phone's three buttons, and comes only once.** At 375 by
   667, "Your changes couldn't be saved on this device" lies over them until it's dismissed. Later
   moves bring no reminder, and a reload loses them.
4. **A common laptop still cuts the second row of nests,** as README.md allows. On tundra 2, draw
   eleven, go home and breed. The row loses 10 pixels at 1366 by 768, and all of it at 1280 by 720.
5. **On a touch screen of 375 by 667, the page opens with half its title scrolled off,** since the
   two top buttons take a row of their own. The offers, the warning or news, and their buttons do
   show together.

### What the claims permit

With both of these mistakes planted in a copy, all 110 claims were still proved. Neither is in the
program, and README.md now names both gaps.

- Rebuilding the game from its moves skipped every spring purchase. The page rebuilds it after each
  move, so no find could have been bought in spring.
- Choosing the 26th token of a winter panicked. The proof that every draw returns begins once the
  token has been chosen.
