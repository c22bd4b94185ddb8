import widgets/dialog
import widgets/shortcuts
import ../bag { Token }
import ../commands
import ../finds { first_price, price_step }
import ../forage { cloudberry_moss_per_owl }
import ../owls { lemmings_per_owl, resident_owls }
import ../verdict { Rank }
import ../winter { nest_size }
import ./tokens { TokenFace }

pub view Help(on.close) {
  <dialog.Dialog class="help" aria-label="How to play" on.close={on.close()}>
    <h2 tabindex="-1" autofocus>"How to play"</h2>
    <p>
      "Guide your colony through ten winters. You score a point for each lemming that you send "
      "away, and for each that's at home in the last spring."
    </p>
    <h3>"In winter, draw until you dare no more"</h3>
    <TokenRule token={:sprig}>
      "A nest holds up to {nest_size} lemmings, and just two from each will see the spring. "
      <b>"Each moss feeds one young in every nest."</b>
      " A cushion is two moss."
    </TokenRule>
    <TokenRule token={:tunnel}>
      <b>"A tunnel cancels the next owl"</b> " that you draw this winter."
    </TokenRule>
    <TokenRule token={:owl}>
      <b>"The third owl is a disaster,"</b>
      " and all the moss that isn't stored is lost. Go home first to keep it."
    </TokenRule>
    <h3>"Spend moss on finds"</h3>
    <p>
      "Winters 1 to 9 each offer two finds, and you may buy one while you forage. Your first costs "
      "{first_price} moss, and each later one costs {price_step} more. "
      <b>"Spent moss feeds no young,"</b>
      " and unstored moss is spent first. The find joins next winter's bag for good, even after a "
      "disaster. Each gives 1 moss when it's drawn, and does one thing more."
    </p>
    <p>
      "If you bought none that winter, " <b>"you can still buy a find in spring,"</b>
      " at the same price, until you go on to summer. After a disaster, only stored moss can pay."
    </p>
    <TokenRule token={:cloudberry}>
      <b>"A cloudberry"</b> " gives {cloudberry_moss_per_owl} more moss for each owl that's out."
    </TokenRule>
    <TokenRule token={:root}>
      <b>"A root"</b> " gives 1 more for each tunnel drawn earlier that winter, used or not."
    </TokenRule>
    <TokenRule token={:larder}>
      <b>"A larder"</b>
      " stores all the moss that you hold, its own included. Stored moss feeds young even after a "
      "disaster. Later moss isn't stored until another larder comes."
    </TokenRule>
    <TokenRule token={:snowdrift}>
      <b>"A snowdrift"</b>
      " puts one owl that's out back in the bag, where it can be drawn again. It never returns a "
      "canceled owl."
    </TokenRule>
    <p>
      "A drawn find is marked with the moss that it gave, and an owl that went back with an arrow. "
      "The keys 4 and 5 buy the first and second offer, which stops “Draw while it's safe”. The "
      "summer's estimate counts your finds, and assumes that you buy no more. With good finds, you "
      "may reach {Rank.legend.least_score.with_commas()} and become “{Rank.legend.title}”."
    </p>
    <h3>"In summer, build your bag"</h3>
    <p>
      "The tokens go back, and you choose one plan. " <b>"Breed"</b>
      " to double the colony, for the loss of a sprig. " <b>"Dig"</b> " to add a tunnel. Or "
      <b>"send some away"</b> " to safety, which adds a cushion if half or more go."
    </p>
    <h3>"The owls are a year behind"</h3>
    <p>
      "The colony is counted as each winter begins. The next winter has {resident_owls} owls, plus "
      "1 for every full {lemmings_per_owl} lemmings in that count. So a boom gets one winter's "
      "grace. Breed while the sky is empty, and leave before it fills."
    </p>
    <details><summary>"Keys"</summary><shortcuts.Sheet commands={commands.all}/></details>
    <button class="big primary" on.click={on.close()}>"Back to the tundra"</button>
  </dialog.Dialog>
}

view TokenRule(token: Token, children: view()) {
  <div class="token-rule"><TokenFace token={token}/><p>children()</p></div>
}
