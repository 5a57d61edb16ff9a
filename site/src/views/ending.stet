// The two rooms, each with its history.
import ../art/pictures { Thumbnail }
import ../art/room { Room }
import ../game
import ../rules/people { Person }
import ../words/epilogue { Summary }
import ../words/histories { History }
import ../words/phrases { the_list }
import ./accounts { Accounts }
import ./talk { Talk }

pub view Ending() {
  <main class="ending" tabindex="-1" autofocus>
    <Talk/>
    <div class="rooms">
      <RoomAndHistory
        owner={:you}
        name="Your room"
        summary={epilogue.your_room(game.sale)}
        histories={histories.in_your_room(game.day)}
      />
      <RoomAndHistory
        owner={:amos}
        name="His room"
        summary={epilogue.his_room(game.sale)}
        histories={histories.in_his_room(game.day)}
      />
    </div>
    <Accounts/>
    <footer>
      <button on.click={game.begin(game.saturday)}>"Live this Saturday again"</button>
      <button class="primary" on.click={game.begin(game.saturday +% 1)}>
        "Try another Saturday"
      </button>
      <p>"On another Saturday, the other buyers want other things."</p>
    </footer>
  </main>
}

view RoomAndHistory(owner: Person, name: Str, summary: Summary, histories: List<History>) {
  live things = histories.map(history => history.thing)
  live contents = if @things.is_empty() { "nothing from the sale" } else { the_list(@things) }

  <section class="panel home" id="room-{owner.name}" aria-label={name}>
    <Room owner={owner} things={@things} label="{name}, with {@contents}"/>
    <div class="telling">
      <h2><small>{name}</small>{summary.title}</h2>
      <p class="summary">{summary.text}</p>
      <ul>
        for history in histories {
          <li>
            <Thumbnail thing={history.thing}/>
            <div>
              <h3>"The {history.thing.noun}"</h3>
              <p class="arrival">{history.arrival}</p>
              <p class="history">"{history.past} " <em>{history.future}</em></p>
            </div>
          </li>
        }
      </ul>
    </div>
  </section>
}
