import widgets/dialog
import ../journal { Tundra }
import ../session

pub view NewGame(on.close) {
  var chosen: Tundra? = none

  // If another tab has played on, the dialog stays, and now says what would be given up.
  fn start() {
    if session.start(@chosen) { on.close() }
  }

  <dialog.Dialog aria-label="Start a new game" on.close={on.close()}>
    <form on.submit={start()}>
      // The focus starts here, where the second stroke of the key that opened it does nothing.
      <h2 tabindex="-1" autofocus>"Start a new game"</h2>
      if session.is_under_way {
        <p>"This gives up your colony in year {session.current.year()}."</p>
      }
      <label>
        "Tundra number"
        <input
          aria-label="Tundra number"
          inputmode="numeric"
          placeholder="Any"
          value={edit @chosen}
        />
        <small>
          "You're on tundra {session.tundra}. The same choices on the same tundra bring the same "
          "draws, so you can try a friend's. Leave it blank for a new one."
        </small>
      </label>
      <footer>
        <button type="button" on.click={on.close()}>"Cancel"</button>
        <button class="primary">"Start"</button>
      </footer>
    </form>
  </dialog.Dialog>
}
