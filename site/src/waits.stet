// The half second that a player gets to see a warning, the spring's news or a question.
import ./journal { Journal }

// This outlasts a double click, a double tap or a key that's struck twice.
const time_to_see = 500ms

// The game that was on show when the latest wait ran out.
var seen: Journal? = none

pub fn has_been_seen(shown: Journal) -> Bool { @seen == shown }

// The page runs this afresh whenever the game changes, asks its question or comes back into view.
pub fn start_over(take shown: Journal) {
  @seen = none
  await sleep(time_to_see)
  @seen = shown
}
