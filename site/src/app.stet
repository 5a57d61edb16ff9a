import ./art/pictures { OnDisplay }
import ./art/figures { Figure, Portrait, Mood }
import ./rules/things { Thing }
import ./rules/people { Person }

view Page() {
  <main class="row light" style.background-color="#a9c078">
    for thing in Thing.all { <div style.width="190px"><OnDisplay thing={thing}/></div> }
    for person in Person.all {
      <svg width="100" viewBox="-35 -120 70 125"><Figure person={person}/></svg>
    }
    for mood in Mood.all {
      <div style.width="110px"><Portrait person={:amos} mood={mood}/></div>
    }
  </main>
}
