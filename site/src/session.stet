// The game that's being played, and what the player can do to it.
import ./finds { Find, offers_for }
import ./game { best_score }
import ./journal { Tundra, last_tundra }
import ./save { saved_game }
import ./summer { Plan }
import ./waits

pub const time_between_draws = 220ms

var first_tundra = random_tundra()

// The summer's plan that the player is looking at, and hasn't yet confirmed.
pub var draft: Plan? = none

// Whether the player is being asked if they mean to go home with nothing drawn.
pub var is_confirming_empty_winter = false

pub live saved = saved_game(@first_tundra, on.outside_change: drop_intentions())
pub live played = @saved.journal
pub live current = @played.replay()
pub live tundra = @played.tundra

pub live offers: List<Find> = if @current.has_offers() {
  offers_for(@tundra, @current.year())
} else {
  []
}

pub live is_under_way = @played.is_under_way()

// Unlike the save's `earlier_best`, this counts the current game once it's finished.
pub live best = best_score(@current, @saved.earlier_best)
pub live is_new_best = @best > @saved.earlier_best

// Whether the player hasn't yet had time to see what's on show. Leaving a spring, going home with
// nothing drawn and taking a risk all wait for that.
pub live is_unseen = not waits.has_been_seen(@played)
pub live is_risk_unseen = @current.has_risky_draw() and @is_unseen

fn random_tundra() -> Tundra { 1 + Random.below(last_tundra) }

// Returns false if another tab has a game under way that the player hasn't seen.
pub fn start(chosen: Tundra?) -> ignorable Bool {
  drop_intentions()
  @saved.start(chosen else random_tundra())
}

pub fn consider(plan: Plan) {
  if @current.can_follow(plan) { @draft = plan }
}

pub fn follow_draft() {
  plan = @draft.take() else return
  @saved.add(:follow(plan))
}

// A draw by hand is ignored during a run, or if it would take a risk unseen.
pub fn draw() {
  if not draw_while_safe.running and not @is_risk_unseen { @saved.add(:draw) }
}

pub action draw_while_safe() {
  skip if running

  while @current.has_free_draw() {
    @saved.add(:draw)
    await sleep(time_between_draws)
  }
}

// A purchase that's refused leaves a run going.
pub fn buy(find: Find) {
  if not @current.can_buy() { return }
  draw_while_safe.stop()
  @saved.add(:buy(find))
}

pub fn go_home() {
  draw_while_safe.stop()
  if @current.season == :winter and @current.winter.forage.drawn.is_empty() {
    @is_confirming_empty_winter = true
  } else {
    @saved.add(:go_home)
  }
}

pub fn confirm_going_home() {
  if not @is_confirming_empty_winter or @is_unseen { return }
  @is_confirming_empty_winter = false
  @saved.add(:go_home)
}

pub fn stay_out() { @is_confirming_empty_winter = false }

pub fn leave_spring() {
  if not @is_unseen { @saved.add(:leave_spring) }
}

fn drop_intentions() {
  @draft = none
  @is_confirming_empty_winter = false
  draw_while_safe.stop()
}
