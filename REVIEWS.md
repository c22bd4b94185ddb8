# Reviews

## 2027-01-08, of d8354d8

**No bug was found.** All of this was tried on the built page in Chromium, with real time and with a
phone's touch screen emulated. No other browser and no real phone was tried.

- 70 whole games on random tundras, at 1280 by 800 and 375 by 667, against a separate model of
  README.md's rules. The bag, gauges, warning, forecast, offers, news, score, best and final table
  always agreed with it. The games had reloads and 259 purchases: 120 in winter, 133 after going
  home and 6 after a disaster.
- A game whose colony reached 20,160, with 676 owls: its speed, chart and sorted table.
- Double clicks and taps on going home, buying, each change of season and the dialogs' buttons, at
  four sizes of window. Also the news's half second, held keys, and keys behind a dialog.
- 17 spellings of a tundra number, edited and cut-off saves, and full or blocked storage.
- Two windows that bought, or left the spring, at the same moment. In eight tries of eight, one move
  was kept, and both windows showed it.

### For the owner to decide

None of these is clearly against the rules, but each could hurt a player.

1. **A tab that's still on the previous version can change a score with no message.** README.md says
   that it skips a spring purchase. On tundra 2, draw eleven, go home, buy the root and go on to
   summer, with 24 lemmings. The previous version shows 33. Send 17 away there, and it shows 16 at
   home and a score of 33. This version then opens that save with 7 at home and a score of 24. Should
   an old page refuse such a save? The same goes for a rollback.
2. **A press that begins on the dimmed "Risk a draw" counts if it's held past the half second.** On
   tundra 2, draw the eighth token, press Space or the mouse again about 100 ms later, and let go
   500 ms after that. The risk is taken. Browsers count the release, and by then the warning has
   had its time, but README.md says "An ignored press isn't carried out later."
3. **With full storage, the message covers a phone's three buttons, and comes only once.** At 375 by
   667, "Your changes couldn't be saved on this device" lies over them until it's dismissed. Later
   moves bring no reminder, and a reload loses them.
4. **A common laptop still cuts the second row of nests,** as README.md allows. On tundra 2, draw
   eleven, go home and breed. The row loses 10 pixels at 1366 by 768, and all of it at 1280 by 720.
5. **On a touch screen of 375 by 667, the page opens with half its title scrolled off,** since the
   two top buttons take a row of their own. The offers, the warning or news, and their buttons do
   show together.

### What the claims permit

With both of these mistakes planted in a copy, all 110 claims were still proved. Neither is in the
program, and README.md now names both gaps.

- Rebuilding the game from its moves skipped every spring purchase. The page rebuilds it after each
  move, so no find could have been bought in spring.
- Choosing the 26th token of a winter panicked. The proof that every draw returns begins once the
  token has been chosen.

## 2027-01-08, a second review, of b1dd137

**One bug was found, in the layout.** No wrong figure was found. This review looked where the first
didn't, again on the built page in Chromium alone, with phones emulated.

### Bug: with a larger browser font, "Go home" is cut off and can't be clicked

- **Input.** Set Chromium's font size to "Very large" (24 pixels), in a window 1093 wide, which is a
  laptop of 1366 at 125% scaling. On tundra 2, draw eleven tokens.
- **The right answer.** "Go home" can be seen and clicked, at least after scrolling. Going home or
  risking a draw is the game's main choice, and the player has 9 moss to lose.
- **What it did.** The bag's column stays at the side, and the board is cut off at its right edge.
  All of "Go home" is gone, as are "Colony if you go home" and the second offer's words. There's no
  sideways scroll bar, and the wheel doesn't bring them back. So the only way to end the winter with
  a mouse is "Risk a draw". The key H still works, and Tab brings the button into view.
- **How far it goes.** With that font the button was wholly hidden at each width tried from 1021 to
  1200, and 47 of its 166 pixels showed at 1280. With "Large" (20 pixels), it was wholly hidden at
  1024, and half hidden at 1093. It was whole at 1020 with either, and with the usual font at every
  width tried.

### What else was tried

- 32 whole games with finds. 864 of the summer's estimates of moss agreed with a separate simulation,
  to within its noise (0.17 moss at worst). In all 320 winters, the tray's marks and the chart's
  points and owl counts agreed with the final table. The closing stories read true.
- A tab that stayed open while another replaced its save 200 times. It always showed just what a
  freshly loaded page did. Also a frozen tab, and coming back by the Back button after another tab
  had moved.
- The summer's cards, slider and keys in mixed order, and the slider's ends. Caps Lock, modifier
  keys, the number pad, and a run of draws behind a dialog.
- What comes under the pointer as the season changes, at 26 sizes of window. Double clicks or taps
  on "Begin winter" and the dialogs' buttons, in 21 windows, made no extra move.
- A winter of 33 tokens on a phone, widths from 320 to 1280, high contrast, and "Copy the result"
  with the clipboard allowed and refused.

### For the owner to decide

These add to the first review's five.

1. **A second tap on "Begin winter" can throw the winter away.** On a touch screen of 1024 by 768 or
   667 by 375, "Go home" takes the place of that button's right end. A double tap is dropped, but a
   second tap 550 ms after the first goes home with nothing drawn, and can't be undone. On tundra 2,
   draw eleven, go home and dig: that tap leaves 12 of the 33 lemmings. Should going home with no
   token drawn ask first?
2. **A screen reader isn't told what was drawn.** On tundra 2, the second and third draws are sprigs,
   and neither changes any text that's marked to be read out. Other draws change only the warning
   or the offers' line. This was seen in the page's markup, and no screen reader was tried.
3. **A save that loses its last character loses the best score for good,** as README.md allows. With
   a best of 2,500 still legible in it, the page shows none, and the next draw writes over it. The
   message speaks only of the game.
4. **On a phone held sideways, at 844 by 390, the game opens with its three buttons below the
   screen,** and its title and "How to play" above it. Scrolling reaches them.
5. **The letter keys do nothing on a Russian layout.** The key in D's place doesn't draw.
