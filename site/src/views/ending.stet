import widgets/toasts
import ../census { history }
import ../game { Game }
import ../session
import ../verdict { rank_above, rank_for, sparkline, story_of }
import ./chart { Chart }

pub view Ending(current: Game) {
  live score = current.score()

  <section class="panel turn result" tabindex="-1" autofocus>
    <div>
      <p class="goal">
        "Tundra {session.tundra}" if session.is_new_best { " · Your best yet" }
      </p>
      <h2>{rank_for(@score).title}</h2>
      <p class="total"><b>"{@score}"</b>" lemmings"</p>
      <p class="parts">"{current.sent_away()} sent away + {current.colony()} at home"</p>
      if rank_above(@score) is some(rank) {
        <p class="goal">"Reach {rank.least_score} for “{rank.title}”."</p>
      }
    </div>
    <div class="buttons">
      <button class="big primary" on.click={session.start(none)}>"Play again"</button>
      <button class="big" on.click={await copy_result(current)}>"Copy the result"</button>
    </div>
  </section>
}

pub view Cycles(current: Game) {
  <section class="panel">
    <header><h2>"Your cycles"</h2><p class="story">{story_of(history(current))}</p></header>
    <Chart current={current}/>
  </section>
}

fn copy_result(finished: Game) {
  bars = sparkline(history(finished))
  text = "Lemming Year, tundra {session.tundra}: {bars} {finished.score()} lemmings"
  if await Clipboard.write(text) {
    toasts.show("Copied: {text}", kind: :success)
  } else {
    toasts.show("This browser wouldn't copy it. {text}", kind: :error, duration: 0s)
  }
}
