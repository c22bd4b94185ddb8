import ../game { Game, years_in_game }
import ../session

// The children are its buttons.
pub view Masthead(current: Game, children: view()) {
  <header class="masthead">
    <hgroup>
      <h1>"Lemming Year"</h1>
      <p>"Every good winter breeds more owls a year later."</p>
    </hgroup>
    <dl>
      <div><dt>"Year"</dt><dd>"{current.year()} of {years_in_game}"</dd></div>
      <div><dt>"At home"</dt><dd>"{current.colony()}"</dd></div>
      <div><dt>"Sent away"</dt><dd>"{current.sent_away()}"</dd></div>
      <div><dt>"Score"</dt><dd class="score">"{current.score()}"</dd></div>
      if session.best > 0 {
        <div><dt>"Best"</dt><dd class="best">"{session.best}"</dd></div>
      }
    </dl>
    <div class="buttons">children()</div>
  </header>
}
