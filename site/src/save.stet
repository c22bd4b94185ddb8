// The save, which is kept in the browser and is the same in every tab.
import json { Json }
import storage
import ./game { best_score }
import ./journal { Journal, Move, Tundra }

const save_key = "lemming-year"

// `earlier_best` leaves out the game in the journal, whose score is worked out from its moves.
pub data Saved { journal: Journal, earlier_best: Size = 0 }
pub Saved is Json

// The part of a save that can still be read when its journal can't.
data SavedBest { earlier_best: Size }
SavedBest is Json

fn salvage_best() -> Size {
  text = Storage.get(:local, save_key) else return 0
  json.try_decode<SavedBest>(text)?.earlier_best else 0
}

// A new game on `first_tundra` stands in while there's no save that can be read.
// `on.outside_change` runs when this tab takes up a game that another has saved.
pub helper saved_game(first_tundra: Tundra, on.outside_change) {
  // The slot reads all of a save or none of it, so the best is also read by itself.
  var salvaged_best = salvage_best()

  // Nothing reads this value. Declaring it is what makes the page listen to the other tabs.
  live listener = storage.watch(save_key, on.outside_change: @salvaged_best = salvage_best())

  live slot = storage.slot(
    save_key,
    Saved { journal: Journal { tundra: first_tundra } },
    shows_notice: false,
    on.outside_change: on.outside_change(),
  )

  pub live journal = @slot.value.journal

  // The best score of the games before this one, even if the rest of the save is damaged.
  pub live earlier_best = max(@slot.value.earlier_best, @salvaged_best)

  // Whether this game stands in for one that couldn't be read. A tab that had read the save before
  // it was damaged still has that game, and plays on.
  pub live has_lost_game = @slot.is_unreadable and @slot.found is none

  // The move is dropped if another tab has just made one, since it was chosen without seeing that.
  pub fn add(move: Move) {
    seen = @journal
    change(it => if it.journal == seen { it.journal.add(move) })
  }

  // This tab may not have heard of the newest save. So the best score comes from that save, and if
  // it has a game under way that the player hasn't seen, that's kept and this returns false.
  pub fn start(tundra: Tundra) -> Bool {
    seen = @journal
    has_started = change(it => {
      if it.journal != seen and it.journal.is_under_way() { return false }
      it.earlier_best = best_score(it.journal.replay(), it.earlier_best)
      it.journal = Journal { tundra }
      true
    })

    repair_if_damaged()
    has_started
  }

  // Moves and new games go through here, so that none writes over a best whose game can't be read.
  fn change<R: Owned>(make_change: pure fn(edit Saved) -> R) -> R {
    newest_best = salvage_best()
    @salvaged_best = newest_best
    @slot.change(it => {
      it.earlier_best = max(it.earlier_best, newest_best)
      make_change(edit it)
    })
  }

  // The slot only writes what has changed, so it leaves a damaged save in place if the new game is
  // just like the one that stood in. A repair goes around the slot, which doesn't hear if it fails.
  var has_repair_failed = false

  fn repair_if_damaged() {
    if @slot.is_unreadable and not @slot.has_failed {
      @has_repair_failed = not Storage.set(:local, save_key, json.encode(@slot.value))
    }
  }

  // Whether the latest save failed. Any that succeeds also replaces a damaged one.
  pub live has_failed = @slot.has_failed or (@has_repair_failed and @slot.is_unreadable)
}
