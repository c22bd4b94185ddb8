import ./game { Game }
import ./session
import ./summer { Plan }
import ./views/bag_list { BagList }
import ./views/chart { Chart }
import ./views/foraging { Foraging }
import ./views/owl_forecast { OwlForecast }
import ./views/planning { Planning }
import ./views/scene { Scene }

view Page() {
  <div class="page dark">
    <header class="masthead">
      <hgroup>
        <h1>"Lemming Year"</h1>
        <p>"Every good winter breeds more owls a year later."</p>
      </hgroup>
    </header>
    <main>
      <div class="board">
        <Scene current={session.current} draft={session.draft}/>
        if session.current.season == :summer {
          <Planning current={session.current} draft={session.draft}/>
        } else {
          <Foraging current={session.current}/>
        }
      </div>
      <aside><Facts current={session.current} draft={session.draft}/></aside>
    </main>
  </div>
}

view Facts(current: Game, draft: Plan?) {
  if current.season == :summer {
    <BagList title="In the bag for winter {current.year() + 1}" contents={current.next_bag(draft)}/>
  } else {
    <BagList title="In the bag" contents={current.winter.forage.bag}/>
  }
  <OwlForecast current={current} draft={draft}/>
  <section class="panel"><h2>"Your cycles"</h2><Chart current={current}/></section>
}
