// The memories, and the threads that they run between things. A memory's links stay hidden until
// it has been stirred.
import ../art/pictures { Thumbnail }
import ../game
import ../rules/things { Memory, Thing }
import ../words/phrases { the_list }
import ./spots { Spot, spot_of }

// A thread is tied this far above a thing's foot.
const height = 11

fn times_stirred(memory: Memory) -> Size { game.sale.told.count(thing => thing.memory == memory) }

fn known_memories(thing: Thing) -> List<Memory> {
  Memory.all.filter(memory => thing.holds(memory) and times_stirred(memory) > 0)
}

fn holders(memory: Memory) -> List<Thing> { Thing.all.filter(thing => thing.holds(memory)) }

// These lie over the lawn, from one thing to the unsold things that share a memory with it.
pub view Threads(from: Thing) {
  <svg class="threads" viewBox="0 0 100 100" preserveAspectRatio="none" aria-hidden="true">
    for memory in known_memories(from) {
      for to in holders(memory).filter(to => to != from and game.sale.place(to) == :lawn) {
        <g class="of-{memory.name}" data-to={to.name}>
          <ellipse cx={spot_of(to).x} cy={spot_of(to).y - height} rx="6.6" ry="14"/>
          <path d={thread(spot_of(from), spot_of(to), memory)}/>
        </g>
      }
    }
  </svg>
}

// Each memory's thread sags by a different amount, so that two between the same things both show.
fn thread(from: Spot, to: Spot, memory: Memory) -> Text {
  sag = 6 + Int(memory) * 2
  "M{from.x} {from.y - height}Q{(from.x + to.x) / 2 + sag / 3} {(from.y + to.y) / 2 - height + sag} {to.x} {to.y - height}"
}

// This goes on a thing's card, and shows how near it is to being too dear.
pub view Attachment(thing: Thing) {
  live filled = min(thing.feeling(game.sale.told), thing.dear_at)

  <div class="attachment">
    <span
      class="hearts"
      role="img"
      aria-label="Stirred {@filled} of the {thing.dear_at} times that make it too dear"
    >
      "{"♥".repeat(@filled)}{"♡".repeat(thing.dear_at - @filled)}"
    </span>
    for memory in known_memories(thing) {
      <span class="memory of-{memory.name}">{memory.title}</span>
    }
    if @filled == 0 { <span class="unstirred">"Its memories are unstirred."</span> }
  </div>
}

pub view Memories() {
  <section class="panel memories" aria-labelledby="memories-title">
    <h2 id="memories-title">"What he's trying not to think about"</h2>
    <ul>
      for memory in Memory.all {
        <li class="of-{memory.name}" class.stirred={times_stirred(memory) > 0}>
          <h3>
            "{memory.title} " <small>{times_stirred(memory).with_noun("story", "stories")}</small>
          </h3>
          if times_stirred(memory) > 0 {
            <div class="holders" role="img" aria-label="It's in {the_list(holders(memory))}">
              for thing in holders(memory) { <Thumbnail thing={thing}/> }
            </div>
          } else {
            <p class="unstirred">"It's in six of these things."</p>
          }
        </li>
      }
    </ul>
  </section>
}
