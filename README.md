# Lemming Year

Lemming Year is a bag-building game for one player, in a web page. You guide a lemming colony through
ten winters by drawing tokens from a bag. Moss feeds the young, and a third owl is a disaster. Every
good winter breeds more owls into your bag a year later, so you have to time the boom and the crash.
The game ends with a score, and a chart of the cycles that your choices made.

It's written in Stet, whose pages are experimental, and it has only been tried in Chromium.

## A first winter

You need Stet, and Node 22.15 or later. Run this in the project's folder:

    stet run --watch

1. Open http://127.0.0.1:8080. Click "New game", type 2 as the tundra number, and click "Start". You
   have 18 lemmings in 3 nests.
2. Click "Draw while it's safe". It stops after eight tokens, with 5 moss and two owls out, and the
   warning says "1 in 10 chance of disaster (10%)".
3. Click "Risk a draw" three times. It's dimmed for half a second before each. You draw two sprigs
   and a cushion, and have 9 moss.
4. Click "Go home". The news is "The colony grows from 18 to 33". One more draw would have been the
   third owl, which leaves only 6.

"How to play" has a short form of the rules, and the keys. The letter keys need a Latin keyboard
layout.

## The game's rules

You start with 18 lemmings, and a bag of 10 sprigs, 3 cushions, 1 tunnel and 4 owls. Each game is on
a numbered *tundra*. The same tundra always makes the same offers, and gives the same draws for the
same choices, so a friend can play yours.

### Winter and spring

- You draw tokens until you go home or meet a disaster. A sprig gives 1 moss, and a cushion gives 2.
- A tunnel that you draw cancels the next owl of that winter. Any other owl is *out*. Three owls out
  are a disaster, which ends the foraging and loses all the moss that isn't stored.
- Every moss that you gather is spent on a find, lost in a disaster or fed to the young, and only one
  of those.
- A nest holds up to 6 lemmings, and 2 from each see the spring. Each moss that's fed adds one young
  to every nest. A colony can shrink to one pair, but it never dies out.

### Summer and the owls

The tokens go back in the bag, and you choose one of three plans.

- **Breed** doubles the colony and removes a sprig.
- **Dig** adds a tunnel.
- **Send some away** takes any but the last pair, and adds a cushion if half or more go.

A winter has **4 owls, plus 1 for every full 10 lemmings that began the winter before.** So a good
winter 1 brings its owls in winter 3, and brings none if its young are sent away first. That delay is
what makes the cycles.

### Finds

A *find* is a token that costs young now, and pays in later winters. Each gives 1 moss when it's
drawn, and does one thing more.

- A **cloudberry** gives 2 more for each owl that's out.
- A **root** gives 1 more for each tunnel drawn earlier that winter, used or not.
- A **larder** stores all the moss that you hold, its own included. Stored moss feeds young even
  after a disaster, so a colony can grow in one. Later moss isn't stored until another larder comes.
- A **snowdrift** puts the latest owl that's out back in the bag. It never returns a canceled owl.

You buy finds with moss.

- Years 1 to 9 each offer two different finds. There are six ways to choose two, and each tundra goes
  round them in an order of its own.
- You may buy one find a year, in its winter or in its spring. Buying in spring gives the same game
  as buying just before going home.
- A game's first find costs 3 moss, and each later one costs 2 more than the last. You pay with the
  moss that you hold, and unstored moss goes first. After a disaster, only stored moss can pay.
- The find joins next winter's bag for good, even after a disaster. This winter's bag and its coming
  draws don't change.

### The score

- The score is the lemmings that you sent away, plus those at home in the tenth spring. The top rank
  is "A legend of the north", from 2,000.
- A game is finished as soon as its tenth winter ends, by going home or by a disaster. From then on
  it counts toward your best, even if its tundra was a replay. One that's given up sooner doesn't.

## The page's rules

### What it shows

- The bag's list first has a new find in summer. From then on it lists that kind, even when all of
  them have been drawn.
- The summer's estimate includes the finds' effects, and assumes no purchase.
- In spring the picture has the winter's nests, each with its own young, and new nests first appear
  in summer. It has room for 18 nests, and 9 young in each. A short window crops it, to keep the
  buttons in sight.
- The result says "Your best yet" only if the score beats every earlier game's.
- A screen reader is given the warning, and each draw's number, its token and the moss now held.
  After a disaster that's the stored moss, and it's told how much was lost.

### Slips of the hand

- **Three moves wait until you've had half a second to look.** A risky draw waits for its warning,
  leaving any spring waits for its news, and "Go home anyway" waits for its question. The button is
  dimmed meanwhile, but keeps the focus. No other move waits.
- The half second starts over after a purchase, when a dialog closes, and when you come back to the
  tab.
- **A click, tap or key that begins while its button is dimmed is ignored, however long it's held.**
  It isn't carried out later, and it doesn't make the wait longer. A held key counts only once.
- "Draw while it's safe" stops before the first risk, and Draw is dimmed while it runs. A purchase
  stops it too. A purchase that's refused neither stops it nor starts the half second over.
- A double click or tap on an offer buys it and does nothing else.
- **No winter ends with nothing drawn unless you've confirmed it.** Going home then asks first, and
  says what colony it would leave. Cancel, Escape, a reload or a move in another tab drops the
  question. It's never asked once a token is drawn, or about a saved game's moves.
- "New game" asks before it gives up a game under way.
- Neither question starts with the focus on its yes, so a key that's struck twice can't answer it.
  Nor can a double click or a double tap confirm going home.

### Saving

- The browser keeps your game and your best score, and all its tabs play the same game. A saved game
  keeps its draws and its score from one version of the page to the next.
- A move is dropped if another tab has changed the game and this one hasn't yet shown that. So is a
  new game, if the other tab's is still under way. A new game keeps the best, whichever tab made it.
- The browser has no lock on its storage, so if two tabs save within a few milliseconds, one change
  may be lost.
- The two messages below lie over the picture, so they cover no control and no warning.

Whenever the latest save has failed, the page says "Your game isn't being saved. Reloading will lose
your latest moves." Each move tries again, and the message stays until a save succeeds, on the result
too. Two points are still open. The message is out of sight once the page is scrolled well past the
picture. And meanwhile the tab keeps its own game and doesn't follow other tabs, so its next save
replaces theirs.

A save that can't be read gives a fresh game, and the page says "Your saved game couldn't be read, so
this is a new one." That stays until you make a move or start a new game.

- **The best is kept only if the save is still well-formed JSON, and its best of the earlier games is
  a whole number from 0 up.** Otherwise there's none, and it isn't guessed at. The score of the game
  that couldn't be read is lost, even if it was finished.
- A save whose best isn't valid can't be read, even if its moves are intact.
- A saved move that the rules don't allow is just skipped. That brings no message, and nor does a
  first visit.
- A tab that had read its game before the damage plays on with no message, and saves it again with
  the next move.

## What's proved

The proofs are about the game's rules, one move at a time, and they stop at three places.

- **The page is only tested.** That covers what it shows, what a click or a key does, and its own
  sums, such as the owl forecast and the warning's percentage.
- **Putting the moves together is only tested.** The page rebuilds the game from its saved moves
  after every move.
- **They don't rule out a crash,** except in a draw. They say that any answer that's given is right.

Within those limits, all of this is proved.

- **The bag is exact.** Each token is either counted in the bag or has been drawn, and an owl that
  went back is counted again. A draw picks a token by its number, and each kind has just as many
  numbers as its count. That every number is equally likely is only tested.
- **The owls follow their rule.** Next winter's are settled as this one begins, and no move changes
  them.
- **The warning is true,** with any finds. No disaster comes without a warning of risk. "2 in 11"
  means that just 2 of the 11 tokens would be a disaster. The owls that you're told you can survive
  run out just as the risk begins, and only a tunnel or an owl that goes back adds to them. "All
  clear" lasts for the rest of the winter. A disaster leaves the colony that the warning gave.
- **A draw can't crash or hang,** up to a billion tokens and a billion moss, and nor can working out
  the warning or the colony that a disaster leaves. With stored moss, that last holds for colonies of
  up to a billion. That picking the token can't crash is only tested.
- **A disaster comes exactly when three more owls than tunnels have been drawn,** not counting those
  that went back, and it ends the winter. It's never better than going home, and with nothing stored
  it never makes a colony grow.
- **The moss adds up.** Each token gives what the rules say, a larder stores all that's held, and a
  snowdrift puts one owl back if any is out. Every moss is spent, lost or fed, and only one of those.
  Only a disaster loses any, and never what's stored. Nobody spends moss that they don't hold.
- **The spring's colony is right.** A colony has the fewest nests that hold it, and each nest then
  has 2 lemmings, plus 1 for every moss that's fed.
- **A find can be bought just when the rules say,** and never more than one a year. It costs its
  price, takes unstored moss first, and leaves the colony that was previewed. It doesn't change this
  winter's bag, the warning or the next draw, and it's in every later winter's bag. Buying in spring
  gives the same price, preview and game as buying just before going home. Choosing the offers is
  only tested.
- **A move is accepted just when the rules allow it.** The first colony and bag, what each plan does
  to them, and the score are as the rules say. No plan lowers the score.
- **The figures behind the chart and the table** are each year's counts as it was played.
- **A game has ten winters.** It's under way from its first move until the tenth ends. Just from then
  on, its score counts toward the best, and no move changes that score. Carrying the best into the
  next game is only tested.

As the page runs, it also checks each save that it reads, and guards its sums against overflow.

## What's only tested

### Figures and words

- A scorekeeper with its own sums reads the bag, gauges, warning, forecast, chart, table and score of
  nine whole games. Three of them buy finds in winter, and three in spring.
- It also checks what each draw marks to be read out. No real screen reader has been tried.
- The warning's words match what the owls then do, for up to 15 owls, 10 tunnels and 301 lemmings.
- The summer's estimate matches playing every order of small bags with finds.
- The picture's nests and young match the words, in each season of generated games.
- The chart's axis exceeds a peak of 40 to 500,000 by a quarter at most.
- The first winter above goes as it's written, and clicking at random crashes nothing.

### Luck

- Over 1,000 tundras, each draw's picks are even, and no two draws share their luck. No two tundras
  have the same picks.
- Over 6,000 tundras, a year's two offers differ, and the six choices are about equally common.
- One tundra's draws, one's offers and the scores of 2,000 games are recorded, so that a change which
  would alter saved games is noticed.

### Input

- The waits are timed after a replay, a reload, a purchase, a dialog and a hidden tab.
- Each dimmed button is held past the half second with a mouse, a finger, Space and Enter.
- Draw, the offers, "Go home" and "Begin winter" get double clicks, and each season's controls get a
  key that's struck twice. None ends a winter with nothing drawn, or gives up a game.
- The shortcuts, held keys, double taps, an interrupted run of draws and each answer to the question
  about going home are tried too.

### Saving and the best

- Games are reloaded and played in two tabs, and each season's controls are tried in a tab that's
  behind.
- No control of the tenth spring or the result loses the best, and "Your best yet" shows only when it
  should.
- Saves are damaged before and after the page loads, and each kind of change is made with full
  storage. Both messages are measured on several screens.

### Layout

- At 375 by 667, the offers show together with the warning or the news and their buttons. The title
  and the final table fit at 320 wide, and both rows of nests show whole at 1280 by 800.
- Nothing on any screen is cut off at the side, at about 20 widths from 375 up. The usual tests try
  browser fonts of 16 and 24 pixels, and slow/every_font.sh tries those between.

## Working on the code

    stet prove --thorough && stet test --thorough --scripts
    slow/every_font.sh  # Run this after changing a style sheet.
    stet release        # This writes the site to site/dist.

The scripts in test/ and slow/ need Python 3.10 or later. They drive Chromium themselves, since a
page test can't change the browser's font. The rest is in site/src.

- The rules are in `bag`, `forage`, `finds`, `winter`, `summer`, `owls` and `game`, and the proofs
  that compare moves are in `warning_proofs` and `purchase_proofs`.
- `journal` rebuilds a game from its tundra and its moves, so a change to a rule or to `streams` also
  changes saved games. An older version may refuse a save that has a purchase, or skip one that was
  made in spring.
- `session` takes the player's moves, `save` keeps them, `waits` times the half second, and views/
  draws the page.
- Tests are named for their module or their subject, and share `samples` and the `helpers` files.
  The spec functions, the scorekeeper and `average_by_playing` repeat the rules on purpose, so keep
  them apart from the code that they check.

The page uses Stet's look, icons, dialogs, toasts, shortcuts and data table, whose rows are cards on
a phone. The chart is drawn by hand, since there's no part for one. Tooltips are left out so that
every rule can be read on a touch screen, and tabs because the summer's plans are a choice, which
radio buttons suit. The messages about a damaged or failed save are the look's alert, and not a toast
or the storage's own notice, which would cover a phone's buttons. The question about going home is an
`AlertDialog` and not `dialog.confirm`, whose yes can't be made to wait.
