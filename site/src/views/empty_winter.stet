// The question that's asked before a winter ends with nothing drawn.
import widgets/dialog
import ../session
import ../winter { Winter }
import ./waiting_button { WaitingButton }

// A click outside doesn't close this, since it may be the second half of the one that opened it.
pub view EmptyWinter(now: Winter) {
  <dialog.AlertDialog
    class="question"
    aria-label="Go home with nothing drawn?"
    aria-describedby="colony-left"
    on.close={session.stay_out()}
  >
    // The focus starts here, where the second stroke of the key that opened it does nothing.
    <h2 tabindex="-1" autofocus>"Go home with nothing drawn?"</h2>
    <p id="colony-left">
      "With no moss for the young, {now.spring_colony()} lemmings would be left. You have "
      "{now.colony} now."
    </p>
    // The yes is on the left, away from "Go home", and waits half a second in case it's still hit.
    <footer>
      <WaitingButton
        class="big"
        is_waiting={session.is_unseen}
        on.press={session.confirm_going_home()}
      >
        "Go home anyway"
      </WaitingButton>
      <button class="big primary" on.click={session.stay_out()}>"Cancel"</button>
    </footer>
  </dialog.AlertDialog>
}
