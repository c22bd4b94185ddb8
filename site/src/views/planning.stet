// The summer's turn. A plan is looked at first, with all that it would change, and then confirmed.
import icons { Icon }
import ../game { Game, years_in_game }
import ../session
import ../summer { Plan, usual_leavers }
import ../winter { Colony, pair }
import ./prospects { Prospects }

pub view Planning(current: Game, draft: Plan?) {
  live colony = current.colony()
  live leavers = if draft is some(:send(count)) { count } else { usual_leavers(@colony) }

  <section class="panel turn" tabindex="-1" autofocus>
    <header>
      <h2>"Summer {current.year()}"</h2>
      <p>"You have {@colony} lemmings, and {current.next_owls()} owls are on their way."</p>
    </header>
    <div class="plans" role="radiogroup" aria-label="This summer's plan">
      <PlanCard plan={:breed} colony={@colony} draft={draft}/>
      <PlanCard plan={:dig} colony={@colony} draft={draft}/>
      <PlanCard plan={:send(@leavers)} colony={@colony} draft={draft}/>
    </div>
    <div class="details">
      match draft {
        none => <p>"Choose one plan. You'll see what it changes before the winter begins."</p>
        some(:breed) if current.year() + 1 == years_in_game => <p>
          "It's the last winter, so the owls that this draws will come too late."
        </p>
        some(:breed) => <p>
          "More nests make more of every moss, and draw more owls a year later."
        </p>
        some(:dig) => <p>"A tunnel lasts, so the sooner it's dug, the more winters it helps."</p>
        some(:send(_)) => <LeaversSlider leavers={@leavers} colony={@colony}/>
      }
    </div>
    <Prospects current={current} draft={draft}/>
    <button class="big primary begin" disabled={draft is none} on.click={session.follow_draft()}>
      "Begin winter {current.year() + 1}"
    </button>
  </section>
}

pub table kind_of(plan: Plan) -> Literal {
  :breed   => "breed"
  :dig     => "dig"
  :send(_) => "send"
}

table title_of(plan: Plan) -> Str {
  :breed   => "Breed"
  :dig     => "Dig"
  :send(_) => "Send some away"
}

table effect_of(plan: Plan) -> Str {
  :breed   => "The colony doubles. It grazes one sprig out of the bag for good."
  :dig     => "One more tunnel goes in the bag, for the rest of the game."
  :send(_) => "Each one is a safe point. If half or more go, the bag gains a cushion."
}

pub view PlanIcon(plan: Plan) {
  match plan {
    :breed => <Icon name={icons.heart}/>
    :dig => <Icon name={icons.shovel}/>
    :send(_) => <Icon name={icons.paw_print}/>
  }
}

view PlanCard(plan: Plan, colony: Colony, draft: Plan?) {
  <label class="plan {kind_of(plan)}">
    <input
      type="radio"
      name="plan"
      checked={draft == plan}
      disabled={not plan.suits(colony)}
      on.change={session.consider(plan)}
    />
    <strong><PlanIcon plan={plan}/>{title_of(plan)}</strong>
    <span>{effect_of(plan)}</span>
    <b>
      if plan.suits(colony) {
        "{colony} → {plan.colony_after(colony)} lemmings"
      } else {
        "The last pair has to stay"
      }
    </b>
  </label>
}

view LeaversSlider(leavers: Int, colony: Colony) {
  <div class="leavers">
    <b>"{leavers} leaving"</b>
    <button
      class="icon"
      aria-label="Send one fewer"
      on.click={session.consider(:send(leavers - 1))}
    >
      <Icon name={icons.minus}/>
    </button>
    <input
      type="range"
      aria-label="Lemmings to send away"
      min="1"
      max={colony - pair}
      value={leavers}
      on.input={session.consider(:send(value))}
    />
    <button class="icon" aria-label="Send one more" on.click={session.consider(:send(leavers + 1))}>
      <Icon name={icons.plus}/>
    </button>
    <b>"{colony - leavers} staying"</b>
  </div>
}
