// The game that's being played. It's kept in the browser, and is the same in every tab.
import json { Json }
import storage
import ./journal { Journal, Move, Tundra, last_tundra }

data Saved { journal: Journal }
Saved is Json

var first_tundra = random_tundra()

live saved = storage.slot("lemming-year", Saved { journal: Journal { tundra: @first_tundra } })

pub live current = @saved.value.journal.replay()

fn random_tundra() -> Tundra { 1 + Random.below(last_tundra) }

// The move is dropped if another tab has just made one, since it was chosen without seeing that.
pub fn play(move: Move) {
  seen = @saved.value.journal
  @saved.change(it => if it.journal == seen { it.journal.add(move) })
}
