# Lemming Year

A bag-building game for one, in a web page. You guide a lemming colony through ten winters, and
every good season breeds more owls into your bag a year later. It ends with a score, and a chart of
the cycles that your choices made.

Draw tokens in winter, spend some moss on a find if it's worth it, and go home before the third owl.
In summer, choose one plan. "How to play" has the rules and the keys. The letter keys need a Latin
keyboard layout. The browser keeps the game and your best score. Each game has a *tundra number*,
which a friend can enter under "New game" to get the same offers, and the same draws for the same
choices.

It's written in Stet, whose pages are experimental. This one has only been tried in Chromium.

    stet run --watch    # serves the page, and needs Node 22.15 or later
    stet prove --thorough && stet test --thorough --scripts
    slow/every_font.sh  # after changing a style sheet. It and test/ need Python 3.10 or later
    stet release        # writes the site to site/dist

## The rules

- You start with 18 lemmings, and a bag of 10 sprigs (1 moss each), 3 cushions (2 moss each),
  1 tunnel and 4 owls.
- A nest holds up to 6 lemmings, and 2 from each see the spring. Each moss feeds one young in every
  nest. A colony can shrink to one pair, but never dies out.
- A tunnel that you draw cancels the next owl of that winter. Any other owl is *out*, and three
  out are a disaster: the foraging ends, and all the moss that isn't stored is lost.
- In summer the tokens go back. **Breed** doubles the colony and removes a sprig. **Dig** adds a
  tunnel. **Send some away** takes any but the last pair, and adds a cushion if half or more go.
- A winter has **4 owls, plus 1 for every full 10 lemmings that began the winter before.** So a
  good winter 1 brings its owls in winter 3, and none if its young are sent away first. That delay
  is what makes the cycles.
- The score is the lemmings sent away, plus those at home in the tenth spring.
- A game is finished as soon as its tenth winter ends, by going home or by a disaster, and "Best"
  includes its score from then on. One that's given up sooner doesn't count. The result says "Your
  best yet" only if the score beats every earlier game's.
- A replayed tundra counts toward the best, though its draws are known by then.
- The top rank is "A legend of the north", from 2,000.

A *find* costs young now, and pays in later winters. Each gives 1 moss when it's drawn, and then:

- A **cloudberry** gives 2 more for each owl that's out.
- A **root** gives 1 more for each tunnel drawn earlier that winter, used or not.
- A **larder** stores all the moss that you hold, its own included. Stored moss feeds young even
  after a disaster, so a colony can grow in one. Later moss isn't stored until another larder comes.
- A **snowdrift** puts the latest owl that's out back in the bag. It never returns a canceled owl.

Finds are bought with moss:

- Winters 1 to 9 each offer two different finds. The pair depends only on the tundra and the year,
  since each tundra goes round the six pairs in an order of its own.
- A game's first find costs 3 moss, and each later one costs 2 more than the last.
- While foraging, a player who holds enough moss may buy one of the two, once a winter. Unstored
  moss is spent first. **Every moss gathered is spent, lost in a disaster or fed to the young,** and
  only one of those.
- A player who bought nothing that winter may still buy in its spring, at the same price, until they
  go on to summer. **Nobody gets more than one find a year,** and **buying late gives the same game
  as buying just before going home:** each moss spent is one young fewer in every nest.
- After a disaster only stored moss can pay, since the rest is already lost.
- The find joins next winter's bag for good, even after a disaster. This winter's bag and its coming
  draws don't change, so the bag's list first has the find in summer. From then on it lists that
  kind even when all of them have been drawn.
- The summer's estimate includes the finds' effects, and assumes no purchase.
- A game with no purchase has the same draws and score as it had before there were finds, and one
  with none in spring is as it was before the offers stayed open.

In spring the picture has the winter's nests, each with its own young, and the new nests first appear
in summer. It has room for 18 nests, and 9 young in each.

A screen reader is given each draw's number, its token and the moss now held, as well as the warning.
After a disaster that's the stored moss, and it's told how much was lost.

The page also keeps a player from moving blind:

- A risky draw is ignored until its warning has shown for half a second, whether it comes from a
  click, a tap or a key. Its button is dimmed meanwhile. The wait starts over when a dialog closes
  or the player comes back to the tab.
- The spring's news gets the same half second, in the tenth spring too. Until then, leaving the
  spring is ignored, and its button is dimmed but keeps the focus.
- **No winter ends with nothing drawn unless the player has confirmed it.** Going home then asks
  first, by click, tap or key, and says what colony it would leave. Once a token is drawn, it never
  asks. The yes gets the same half second and doesn't start with the focus, so a double click, a
  double tap or a key that's struck twice can't give it. Cancel, Escape, a reload or a move in
  another tab drops the question. A saved game's moves are never asked about.
- **A press that begins while its button is dimmed is ignored, however long it's held,** by mouse,
  finger or key. That includes a press on Draw while "Draw while it's safe" is running.
- An ignored press isn't carried out later, and doesn't make the wait longer. Safe draws, buying,
  going home after a draw and the summer's controls never wait.
- A purchase stops "Draw while it's safe", and starts the half second over, for a warning or for the
  news. One that's refused does neither. A double click or tap on an offer buys it and does nothing
  else.
- A held key counts once, and "Draw while it's safe" stops before the first risk.
- "New game" asks before it gives up a game under way, and a key that's struck twice can't answer.
- A move is dropped if another tab has changed the game and this one hasn't yet shown that. So is a
  new game, if the other tab's is still under way. A new game keeps the best score, whichever tab
  made it.

Whenever the latest save has failed, the page says "Your game isn't being saved. Reloading will lose
your latest moves." That stays until a save succeeds, on the result too, and each move tries again.
It lies over the picture, so it covers no control and no warning, and it's out of sight once the page
is scrolled well past that. Meanwhile the tab keeps its own game and doesn't follow other tabs, so
its next save replaces theirs.

If a save is damaged:

- One that can't be read gives a fresh game, and "Your saved game couldn't be read, so this is a new
  one." That stays until the player makes a move or starts a new game. It lies over the picture, so
  it covers no control and no warning.
- **The best is kept only if the save is still well-formed JSON, and its best of the earlier games
  is a valid score,** which is a whole number from 0 up. Otherwise there's none, and it isn't
  guessed at. The score of the game that couldn't be read is lost, even if it was finished.
- A save whose best isn't valid can't be read, even if its moves are intact.
- A saved move that the rules don't allow is just skipped. That brings no message, and nor does a
  first visit.
- A tab that had read its game before the damage plays on with no message, and saves it again with
  the next move.

## What's proved

The proofs are about the rules, one move at a time. They all stop at the same three places:

- **The page is only tested:** what it draws or says, and what a click or a key does. That includes
  the sums that it does itself, such as the owl forecast and the warning's percentage.
- **Putting the moves together is only tested.** The page rebuilds the game from its saved moves
  after every move, as well as on a reload.
- **They don't rule out a crash.** They say that the answer is right whenever the code gives one.
  The one exception, for draws, is below.

Within those limits, these are proved:

- **The bag is exact.** Each token that began the winter is either counted in the bag or has been
  drawn, and an owl that went back is counted in the bag again. A draw picks one token by its
  number, and each kind has just as many numbers as its count. That every number is equally likely
  is only tested.
- **The owls follow the rule above** in every winter. Next winter's owls are settled as this one
  begins, and no move changes them.
- **The warning is true,** with any finds. No disaster comes without a warning of risk. "2 in 11"
  means that just 2 of the 11 tokens would be a disaster. The owls that you're told you can survive
  run out just as the risk begins, and only a tunnel or an owl that goes back adds to them. "All
  clear" lasts for the rest of the winter. A disaster leaves the colony that the warning gave.
- **The warning's proofs cover every draw,** up to a billion tokens and a billion moss. Within those
  sizes, drawing the picked token can't crash or hang, and nor can working out the warning or the
  colony that a disaster leaves. With stored moss, that last is proved for colonies of up to a
  billion. That picking the token can't crash is only tested.
- It's a disaster exactly when three more owls than tunnels have been drawn, not counting those that
  went back, and that ends the winter. A disaster is never better than going home, and with nothing
  stored it never makes a colony grow.
- A colony has the fewest nests that hold it. In spring each nest has 2 lemmings, and 1 more for
  every moss that's held. After a disaster, only stored moss counts.
- Each token gives the moss that the rules say. A larder stores all that's held, and a snowdrift
  puts one owl back if any is out.
- **Every moss gathered is spent, lost or fed,** and only one of those. Only a disaster loses any,
  and never what's stored. Nobody spends moss that they don't hold, or that a disaster has taken.
- A find can be bought just when the rules say, and only if it's in that tundra's pair for the year.
  It costs its price, takes unstored moss first, and leaves the colony that was previewed. It
  doesn't change this winter's bag, the warning or the next draw, and it's in every later winter's
  bag. Choosing the pairs is only tested.
- **Buying late gives the same game as buying just before going home.** Going home doesn't change
  the price, the preview or whether a find can be bought. In either season, each moss spent is one
  young fewer in every nest.
- **Nobody gets more than one find a year.** No move replaces a year's find or pays for another, and
  the bag never has more finds than years have gone by.
- The first colony and bag, what each plan does to them, and the score are as the rules say. No
  summer plan lowers the score.
- A move is accepted just when the rules allow it.
- The figures behind the chart and the table are each year's counts as it was played.
- The game can't be over before the tenth winter, and there's no eleventh. It's under way from its
  first move until that winter ends.
- A game's score counts toward the best just when its tenth winter has ended, and no move changes
  that score afterward. Carrying the best into the next game is only tested.

## What's only tested

- That the page shows those numbers, in the bag, the gauges, the warning, the forecast, the chart,
  the table and the score. Nine whole games are checked against a scorekeeper that has its own sums.
  Three of them buy finds in winter, and three in spring.
- That a pair is two different finds, and that the six pairs are about equally common in each year,
  over 6,000 tundras. One tundra's offers are recorded, since saved purchases rely on them.
- That a game with no purchase is as it was before there were finds, by the scores of 1,000 games.
  Another 1,000 show that one whose purchases are all in winter is unchanged too.
- The warning's words, against what the owls then do, for up to 15 owls and 10 tunnels, and for
  colonies of up to 301.
- That the picks are even at each draw of a ten-winter game, and that no two of those draws share
  their luck, over 1,000 tundras. No two tundras have the same picks, and one tundra's draws are
  recorded, so that a change which would alter saved games is noticed.
- The rules above against moving blind: double clicks, taps and keys on Draw and on an offer, held
  keys, a click, a tap or a key that would leave a spring early, and both waits after a replay, a
  reload, a dialog or a hidden tab. So are a purchase's effects on a run and on both waits. Double
  clicks are also tried on "Go home" and "Begin winter". The controls of each season are tried with
  a key that's struck twice, and in a tab that's behind.
- A press that's held past the half second, on each button that's dimmed, with a mouse, a finger,
  Space and Enter.
- That no shortcut or control ends a winter with nothing drawn, even if it's pressed twice, and what
  each answer to the question does.
- That no control of the tenth spring or the result loses a score from the best, and when the result
  says "Your best yet".
- The summer's estimate of next winter's moss, against every order of small bags with finds.
- That the offers, the warning and the three buttons show together on a phone of 375 by 667, as do
  the offers, the news and its button, and that the title and the final table fit at 320 wide.
- That the picture's nests and young agree with the words, in each season of generated games.
- That each draw of the nine whole games changes a text that's marked to be read out, and what that
  says. No real screen reader has been tried.
- That both rows of nests show whole at 1280 by 800. A shorter window still crops the picture, to
  keep the buttons in sight.
- That no control, figure or sentence is cut off at the side, with a browser font of 16 to 24 pixels
  and a window from 375 wide. That's measured in every season, on the result and in the dialogs, at
  about 20 widths for each font. The gate tries 16 and 24, and slow/every_font.sh tries all nine.
- That the chart's axis exceeds a peak of 40 to 500,000 by a quarter at most.
- The rules above for a damaged save, at loading and while the page is open, and where the message
  lies on three sizes of phone.
- The message about a failed save, after each kind of change, and where it lies in five windows.
- Saving, reloading, two tabs, full storage, the keys, an interrupted run of draws, fitting a phone,
  and that nothing panics.

## What's checked as it runs

A save, and each move in it, is checked each time it's read. Sums are guarded against overflow. The
browser has no lock on its storage, so if two tabs save within a few milliseconds, one change may be
lost.

## The code

In site/src, the rules are in `bag`, `forage`, `finds`, `winter`, `summer`, `owls` and `game`, and
the proofs that compare moves are in `warning_proofs` and `purchase_proofs`. `journal` rebuilds a
game from its seed and its moves, so a change to a rule also changes any game that's saved. A
version from before the finds can't read a save that has a purchase, and one from before the offers
stayed open skips a purchase that was made in spring. `session` has the state, and views/ draws it.
The script in test/ drives Chromium itself, since a page test can't change the browser's font.

The page uses Stet's look, icons, dialogs, toasts, shortcuts and data table, whose rows are cards on
a phone. The chart is drawn by hand, since there's no part for one. Tooltips are left out so that
every rule can be read on a touch screen, and tabs because the summer's plans are a choice, which
radio buttons suit. The messages about a damaged or failed save are the look's alert, and not a toast
or the storage's own notice, which would cover a phone's buttons. The question about going home is an
`AlertDialog` and not `dialog.confirm`, whose yes can't be made to wait.
