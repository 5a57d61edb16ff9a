import widgets/dialog
import ./game
import ./views/card { Card }
import ./views/ending { Ending }
import ./views/memories { Memories }
import ./views/needs { Needs }
import ./views/talk { Talk }
import ./views/top_bar { TopBar }
import ./views/welcome { Welcome }
import ./views/yard { Yard }

// Every change to the saved day goes through the check that it's the one which the player saw.
claim never uses Storage.set except [game.save]

view Page() {
  <div class="page light" id="top">
    <TopBar/>
    if game.sale.is_over { <Ending/> } else { <Afternoon/> }
    <dialog.ConfirmDialog/>
  </div>
}

view Afternoon() {
  <main class="sale">
    <div class="column"><Yard/><Talk/></div>
    <div class="column beside">
      <Needs/>
      if game.chosen is some(thing) { <Card thing={thing} key={thing.name}/> } else { <Welcome/> }
      if not game.day.turns.is_empty() {
        <button class="ghost small" on.click={game.start_over()}>"Start the day over"</button>
      }
    </div>
    <Memories/>
  </main>
}
