// The game that's being played. It's kept in the browser, and is the same in every tab.
import json { Json }
import storage
import ./finds { Find, pair_for }
import ./game { Game }
import ./journal { Journal, Move, Tundra, last_tundra }
import ./summer { Plan }

const save_key = "lemming-year"
const time_between_draws = 220ms

// This outlasts a double click, a double tap or a key that's struck twice.
const time_to_see_notice = 500ms

// `earlier_best` leaves out the game in the journal, whose score is worked out from its moves.
data Saved { journal: Journal, earlier_best: Size = 0 }
Saved is Json

// The part of a save that can still be read when its journal can't.
data SavedBest { earlier_best: Size }
SavedBest is Json

var first_tundra = random_tundra()

// The slot reads all of a save or none of it, so the best is also read by itself.
var stored_best = read_stored_best()
live other_tabs = storage.watch(save_key, on.outside_change: @stored_best = read_stored_best())

// The summer's plan that the player is looking at, and hasn't yet confirmed.
pub var draft: Plan? = none

// Whether the player is being asked if they mean to go home with nothing drawn.
pub var is_asking = false

// The game as it stands, once there has been time to see its warning, its news or that question.
var settled: Journal? = none

// Whether a new game couldn't be written over a damaged save, which the slot doesn't hear of.
var has_start_failed = false

live saved = storage.slot(
  save_key,
  Saved { journal: Journal { tundra: @first_tundra } },
  shows_notice: false,
  on.outside_change: drop_intentions(),
)

pub live played = @saved.value.journal
pub live current = @played.replay()
pub live tundra = @played.tundra

pub live offers: List<Find> = if @current.has_offers() {
  pair_for(@tundra, @current.year())
} else {
  []
}

pub live is_under_way = @played.is_under_way()
live best_to_beat = max(@saved.value.earlier_best, @stored_best)
pub live best = best_score(@current, @best_to_beat)
pub live is_new_best = @best > @best_to_beat

// Whether this game stands in for one that couldn't be read. A tab that had read the save before it
// was damaged still has that game, and plays on.
pub live has_lost_game = @saved.is_unreadable and @saved.found is none

// Whether the latest save failed. Any that succeeds also replaces a damaged one.
pub live is_unsaved = @saved.has_failed or (@has_start_failed and @saved.is_unreadable)

// Whether the next draw is a risk that the player hasn't yet had time to see.
pub live is_risk_unseen = @current.has_risky_draw() and @settled != @played

// Whether it's a spring whose news the player hasn't yet had time to see.
pub live is_news_unseen = @current.season == :spring and @settled != @played

pub live is_question_unseen = @is_asking and @settled != @played

// The page runs this afresh whenever the game changes, asks its question or comes back into view.
pub fn settle() {
  @settled = none
  await sleep(time_to_see_notice)
  @settled = @played
}

fn random_tundra() -> Tundra { 1 + Random.below(last_tundra) }

fn read_stored_best() -> Size {
  text = Storage.get(:local, save_key) else return 0
  json.try_decode<SavedBest>(text)?.earlier_best else 0
}

// Moves and new games go through here, so that none writes over a best whose game can't be read.
fn change_save<R: Owned>(make_change: pure fn(edit Saved) -> R) -> R {
  newest_best = read_stored_best()
  @stored_best = newest_best
  @saved.change(it => {
    it.earlier_best = max(it.earlier_best, newest_best)
    make_change(edit it)
  })
}

// Only a finished game counts.
fn best_score(latest: Game, earlier_best: Size) -> Size {
  spec winters_ended = latest.past.size + if latest.season == :winter { 0 } else { 1 }
  claim result == if winters_ended == 10 { max(latest.score(), earlier_best) } else { earlier_best }

  if latest.is_finished() { max(latest.score(), earlier_best) } else { earlier_best }
}

// This tab may not have heard of the newest save. So the best score comes from that save, and if it
// has a game under way that the player hasn't seen, that's kept and this returns false.
pub fn start(chosen: Tundra?) -> ignorable Bool {
  drop_intentions()
  seen = @played
  fresh = Journal { tundra: chosen else random_tundra() }
  has_started = change_save(it => {
    if it.journal != seen and it.journal.is_under_way() { return false }
    it.earlier_best = best_score(it.journal.replay(), it.earlier_best)
    it.journal = fresh
    true
  })

  // The slot only writes what has changed, and a new game may be just like the one that stood in.
  if @saved.is_unreadable and not @saved.has_failed {
    @has_start_failed = not Storage.set(:local, save_key, json.encode(@saved.value))
  }

  has_started
}

// The move is dropped if another tab has just made one, since it was chosen without seeing that.
fn play(move: Move) {
  seen = @played
  change_save(it => if it.journal == seen { it.journal.add(move) })
}

pub fn consider(plan: Plan) {
  if @current.can_follow(plan) { @draft = plan }
}

pub fn follow_draft() {
  plan = @draft.take() else return
  play(:follow(plan))
}

// A draw by hand is ignored during a run, or if it would take a risk unseen.
pub fn draw() {
  if not draw_while_safe.running and not @is_risk_unseen { play(:draw) }
}

pub action draw_while_safe() {
  skip if running

  while @current.has_free_draw() {
    play(:draw)
    await sleep(time_between_draws)
  }
}

// A purchase that's refused leaves a run going.
pub fn buy(find: Find) {
  if not @current.can_buy() { return }
  draw_while_safe.stop()
  play(:buy(find))
}

pub fn go_home() {
  draw_while_safe.stop()
  if @current.season == :winter and @current.winter.forage.drawn.is_empty() {
    @is_asking = true
  } else {
    play(:go_home)
  }
}

pub fn confirm_going_home() {
  if not @is_asking or @is_question_unseen { return }
  @is_asking = false
  play(:go_home)
}

pub fn stay_out() { @is_asking = false }

pub fn leave_spring() {
  if not @is_news_unseen { play(:leave_spring) }
}

fn drop_intentions() {
  @draft = none
  @is_asking = false
  draw_while_safe.stop()
}
