// The owl rule, worked out in full for the two winters that matter now.
import ../game { Game, years_in_game }
import ../owls { lemmings_per_owl, owls_after, resident_owls }
import ../summer { Plan }

pub view OwlForecast(current: Game, draft: Plan?) {
  live year = current.year()

  <section class="panel forecast">
    <header>
      <h2>"Owls follow a year behind"</h2>
      <p>
        "{resident_owls}, plus 1 for every full {lemmings_per_owl} lemmings that began the winter before."
      </p>
    </header>
    <dl>
      if current.season == :summer {
        <Count year={@year + 1} last_colony={current.winter.colony}/>
        <Count
          year={@year + 2}
          last_colony={draft.map(plan => plan.colony_after(current.colony()))}
        />
      } else {
        <Count year={@year} last_colony={current.past.last()?.winter.colony else 0}/>
        <Count year={@year + 1} last_colony={current.winter.colony}/>
      }
    </dl>
  </section>
}

// `last_colony` is none while it hangs on a plan that hasn't been chosen.
view Count(year: Int, last_colony: Int?) {
  <div>
    if year > years_in_game {
      <dt>"After that"</dt>
      <dd><b>"The end"</b> " " <small>"No more owls to fear"</small></dd>
    } else {
      <dt>"Winter {year}"</dt>
      if last_colony is some(colony) {
        <dd>
          <b>"{owls_after(colony)} owls"</b> " "
          <small>
            if year == 1 {
              "No colony last year"
            } else {
              "{resident_owls} + {owls_after(colony) - resident_owls} for {colony} lemmings"
            }
          </small>
        </dd>
      } else {
        <dd><b>"? owls"</b> " " <small>"Your plan decides"</small></dd>
      }
    }
  </div>
}
