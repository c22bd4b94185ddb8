# Lemming Year

A bag-building game for one, in a web page. You guide a lemming colony through ten winters, and
every good season breeds more owls into your bag a year later. It ends with a score, and a chart of
the cycles that your choices made.

Draw tokens in winter, and go home before the third owl. In summer, choose one plan. "How to play"
has the rules and the keys. The browser keeps the game and your best score. Each game has a *tundra
number*, which a friend can enter under "New game" to get the same draws for the same choices.

It's written in Stet, whose pages are experimental. This one has only been tried in Chromium.

    stet run --watch    # serves the page, and needs Node 22.15 or later
    stet prove --thorough && stet test --thorough --scripts
    stet release        # writes the site to site/dist

## The rules

- You start with 18 lemmings, and a bag of 10 sprigs (1 moss each), 3 cushions (2 moss each),
  1 tunnel and 4 owls.
- A nest holds up to 6 lemmings, and 2 from each see the spring. Each moss feeds one young in every
  nest. A colony can shrink to one pair, but never dies out.
- A tunnel that you draw cancels the next owl of that winter. The third owl that isn't canceled is a
  disaster: the foraging ends, and all the young are lost.
- In summer the tokens go back. **Breed** doubles the colony and removes a sprig. **Dig** adds a
  tunnel. **Send some away** takes any but the last pair, and adds a cushion if half or more go.
- A winter has **4 owls, plus 1 for every full 10 lemmings that began the winter before.** That's
  how the brief's "last year's colony" is read here, so a boom gets one winter's grace.
- The score is the lemmings sent away, plus those at home in the tenth spring.

## What's proved

These are about the code of the rules, for calls that return. No proof covers what the page draws.

- **The bag is exact.** Each token that began the winter is either counted in the bag or has been
  drawn. Of the possible picks, each kind comes out for just as many as its count.
- **The owls follow the rule above** in every winter, and no draw or plan changes next winter's
  forecast.
- **The warning is true.** No disaster comes without a warning of risk. "2 in 11" means that just 2
  of the 11 possible picks are a disaster. The owls that you're told you can survive run out just
  as the risk begins, and "All clear" lasts for the rest of the winter.
- It's a disaster exactly when three more owls than tunnels have been drawn, and that ends the
  winter. The spring colony is 2 for each nest, and 1 more in each for every moss if there was no
  disaster. A disaster never makes a colony grow, and no summer plan lowers the score.
- The game can't be over before the tenth winter, and there's no eleventh.

## What's only tested

- That the page shows those numbers, in the bag, the warning, the forecast, the chart, the table
  and the score. Three whole games are checked against a scorekeeper that has its own sums.
- That the random picks are even, what each plan does to the moss and the tunnels, and the summer's
  estimate of next winter's moss.
- Saving, reloading, two tabs, damaged or full storage, the keys, double clicks, an interrupted run
  of draws, fitting a phone, and that nothing panics.

## The code

In site/src, the rules are in `bag`, `forage`, `winter`, `summer`, `owls` and `game`, and the
warning's proofs are in `warning_proofs`. `journal` rebuilds a game from its seed and its moves, so
a change to a rule also changes any game that's saved. `session` has the state, and views/ draws it.

The page uses Stet's look, icons, dialogs, toasts, shortcuts and data table. The chart is drawn by
hand, since there's no part for one. Tooltips are left out so that every rule can be read on a touch
screen, and tabs because the summer's plans are a choice, which radio buttons suit.
