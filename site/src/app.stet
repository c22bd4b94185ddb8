import tab
import widgets/shortcuts
import widgets/toasts
import ./commands
import ./game { Game }
import ./session
import ./summer { Plan }
import ./views/bag_list { BagList }
import ./views/chart { Chart }
import ./views/empty_winter { EmptyWinter }
import ./views/ending { Cycles, Ending }
import ./views/foraging { Foraging }
import ./views/help { Help }
import ./views/ledger { Ledger }
import ./views/masthead { Masthead }
import ./views/new_game { NewGame }
import ./views/owl_forecast { OwlForecast }
import ./views/planning { Planning }
import ./views/scene { Scene }
import ./waits

view Page() {
  var is_starting = false
  var shows_help = false
  var listener = shortcuts.Listener()

  // The time to see a warning or the news starts over if a dialog or another tab has been in front.
  task time_notice {
    restart on session.played,
      session.is_confirming_empty_winter,
      @is_starting,
      @shows_help,
      tab.visible

    await waits.start_over(session.played)
  }

  fn hear(event: KeyEvent) {
    // A key that's held down would draw straight through the warning.
    if event.repeat {
      if event.key == "Enter" { event.prevent_default() }
    } else if @listener.press(event, commands.all) is some(order) {
      commands.run(order)
    }
  }

  <div class="page dark" on.keydown={hear(event)}>
    <Masthead current={session.current}>
      <button on.click={@shows_help = true}>"How to play"</button>
      <button on.click={@is_starting = true}>"New game"</button>
    </Masthead>
    if session.current.season == :over {
      <Finished current={session.current}/>
    } else {
      <Playing current={session.current} draft={session.draft}/>
    }
    if session.is_confirming_empty_winter { <EmptyWinter now={session.current.winter}/> }
    if @is_starting { <NewGame on.close={@is_starting = false}/> }
    if @shows_help { <Help on.close={@shows_help = false}/> }
    <toasts.ToastList/>
  </div>
}

view Playing(current: Game, draft: Plan?) {
  <main>
    <div class="board">
      <Picture current={current} draft={draft}/>
      if current.season == :summer {
        <Planning current={current} draft={draft}/>
      } else {
        <Foraging current={current}/>
      }
    </div>
    <aside><Facts current={current} draft={draft}/></aside>
  </main>
}

view Finished(current: Game) {
  <main class="finished">
    <div class="board"><Picture current={current} draft={none}/></div>
    <Ending current={current}/>
    <div class="history"><Cycles current={current}/><Ledger current={current}/></div>
  </main>
}

// The scene, and over it any message about the save.
view Picture(current: Game, draft: Plan?) {
  <div class="picture">
    <Scene current={current} draft={draft}/>
    if session.saved.has_failed {
      <p class="alert warning" role="alert">
        "Your game isn't being saved. Reloading will lose your latest moves."
      </p>
    } else if session.saved.has_lost_game {
      <p class="alert warning" role="alert">
        "Your saved game couldn't be read, so this is a new one."
      </p>
    }
  </div>
}

view Facts(current: Game, draft: Plan?) {
  if current.season == :summer {
    next = current.next_bag(draft)
    <BagList title="In the bag for winter {current.year() + 1}" contents={next} owned={next}/>
  } else {
    forage = current.winter.forage
    <BagList title="In the bag" contents={forage.bag} owned={forage.packed}/>
  }
  <OwlForecast current={current} draft={draft}/>
  <section class="panel"><h2>"Your cycles"</h2><Chart current={current}/></section>
}
