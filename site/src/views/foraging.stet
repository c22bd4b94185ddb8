// The winter's turn, which stays on the table through the spring.
import ../forage { owls_for_disaster }
import ../game { Game, years_in_game }
import ../session
import ../winter { Winter }
import ./notices { Notice, spring_notice, warning_notice }
import ./offers { Offers }
import ./tokens { TokenFace }
import ./tray { Tray }
import ./waiting_button { WaitingButton }

pub view Foraging(current: Game) {
  live now = current.winter
  live is_winter = current.season == :winter

  <section class="panel turn" tabindex="-1" autofocus>
    <header>
      <h2>"{if @is_winter { "Winter" } else { "Spring" }} {current.year()}"</h2>
      <p>
        census = "{@now.colony} lemmings in {@now.nests().with_noun("nest", "nests")}."
        if @is_winter {
          "{census} Each moss feeds {@now.nests()} young."
        } else {
          "The winter began with {census}"
        }
      </p>
    </header>
    <Tray forage={@now.forage}/>
    <Gauges now={@now} is_winter={@is_winter}/>
    if current.has_offers() { <Offers current={current}/> }
    <NoticeBox notice={if @is_winter { warning_notice(@now) } else { spring_notice(@now) }}>
      // This isn't where the other buttons are, so a hurried click can't skip the news.
      if not @is_winter {
        <WaitingButton
          class="big primary"
          autofocus
          is_waiting={session.is_unseen}
          on.press={session.leave_spring()}
        >
          if current.year() == years_in_game { "See the result" } else { "On to summer" }
        </WaitingButton>
      }
    </NoticeBox>
    <Moves current={current}/>
  </section>
}

view Moves(current: Game) {
  live is_risky = current.has_risky_draw()
  live is_running = session.draw_while_safe.running

  <div class="moves">
    <WaitingButton
      class="big primary"
      class.risky={@is_risky}
      is_disabled={@is_running or not current.can_draw()}
      is_waiting={session.is_risk_unseen}
      on.press={session.draw()}
    >
      if @is_risky { "Risk a draw" } else { "Draw" }
    </WaitingButton>
    <button class="big" disabled={not current.has_free_draw()} on.click={session.draw_while_safe()}>
      "Draw while it's safe"
    </button>
    <button class="big" disabled={current.season != :winter} on.click={session.go_home()}>
      "Go home"
    </button>
  </div>
}

view Gauges(now: Winter, is_winter: Bool) {
  live change = now.spring_colony() - now.colony

  <dl>
    <div>
      <dt>"Owls out"</dt>
      <dd class="perches">
        <span class="sr-only">"{now.forage.owls_out} of {owls_for_disaster}"</span>
        for perch in 0..owls_for_disaster {
          <span class="perch">
            if perch < now.forage.owls_out { <TokenFace token={:owl}/> }
          </span>
        }
      </dd>
    </div>
    <div><dt>"Unused tunnels"</dt><dd class="tunnels">"{now.forage.unused_tunnels}"</dd></div>
    <div>
      <dt>
        "Moss"
        if now.forage.packed.larders > 0 {
          " " <span class="stored">"({now.forage.stored} stored)"</span>
        }
      </dt>
      <dd class="moss">
        "{now.forage.unspent()} "<small>"({now.moss_to_break_even()} to break even)"</small>
      </dd>
    </div>
    <div>
      <dt>
        if is_winter { "Colony if you go home" } else { "Colony in spring" }
      </dt>
      <dd class="colony">
        "{now.spring_colony()} "
        <small>"({if @change < 0 { "−" } else { "+" }}{@change.abs()})"</small>
      </dd>
    </div>
  </dl>
}

view NoticeBox(notice: Notice, children: view()) {
  <div class="notice {notice.tone.name}">
    <div role="status"><strong>{notice.headline}</strong><p>{notice.detail}</p></div>
    children()
  </div>
}
