import ./session
import ./views/bag_list { BagList }
import ./views/foraging { Foraging }

view Page() {
  <div class="page dark">
    <header class="masthead">
      <hgroup>
        <h1>"Lemming Year"</h1>
        <p>"Every good winter breeds more owls a year later."</p>
      </hgroup>
    </header>
    <main>
      <div class="board"><Foraging current={session.current}/></div>
      <aside><BagList title="In the bag" contents={session.current.winter.forage.bag}/></aside>
    </main>
  </div>
}
