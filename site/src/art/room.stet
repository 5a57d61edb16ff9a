// A room at night. Every thing has a place of its own, so any choice of them fits.
import ../rules/people { Person }
import ../rules/things { Thing }
import ./brush { Ball, Line, Patch, Rod, Shape }
import ./figures { Figure, Mood }
import ./pictures { Drawing }

const width = 720

// The place of a thing's foot, and its size in percent.
data Footing { x: Int, y: Int, size: Int }

table footing(thing: Thing) -> Footing {
  :china      => Footing { x: 72, y: 170, size: 80 }
  :pot        => Footing { x: 140, y: 170, size: 80 }
  :percolator => Footing { x: 200, y: 170, size: 75 }
  :lemon      => Footing { x: 358, y: 186, size: 110 }
  :moon       => Footing { x: 418, y: 186, size: 65 }
  :lantern    => Footing { x: 492, y: 160, size: 90 }
  :painting   => Footing { x: 612, y: 140, size: 135 }
  :treadle    => Footing { x: 80, y: 328, size: 130 }
  :armchair   => Footing { x: 208, y: 334, size: 140 }
  :lamp       => Footing { x: 292, y: 322, size: 180 }
  :quilt      => Footing { x: 462, y: 320, size: 110 }
  :bed        => Footing { x: 612, y: 352, size: 175 }
  :dinette    => Footing { x: 98, y: 424, size: 145 }
  :stool      => Footing { x: 212, y: 428, size: 100 }
  :rocker     => Footing { x: 298, y: 426, size: 130 }
  :records    => Footing { x: 398, y: 432, size: 85 }
  :trunk      => Footing { x: 484, y: 422, size: 105 }
  :cot        => Footing { x: 626, y: 432, size: 135 }
}

// His room is laid out as the mirror image of the player's.
fn across(x: Int, owner: Person) -> Int {
  if owner == :amos { width - x } else { x }
}

fn placement(thing: Thing, owner: Person) -> Text {
  at = footing(thing)
  "translate({across(at.x, owner)} {at.y}) scale({F64(at.size) / 100.0})"
}

pub view Room(owner: Person, things: List<Thing>, label: Str) {
  live lights = things.filter(thing => thing.need == :light)
  live mood: Mood = if things.is_empty() { :guarded } else { :easy }

  <svg class="room of-{owner.name}" viewBox="0 0 {width} 440" role="img" aria-label={label}>
    <g transform={if owner == :amos { "matrix(-1 0 0 1 {width} 0)" } else { "translate(0)" }}>
      <Walls/>
      if owner == :amos { <HisFittings/> } else { <YourFittings/> }
      <rect class="gloom" class.unlit={@lights.is_empty()} width={width} height="440"/>
    </g>
    for light in @lights {
      <circle
        class="glow-of-lamp"
        transform={placement(light, owner)}
        cy={if light == :lamp { -82 } else { -30 }}
        r="62"
      />
    }
    for i, thing in things.sorted_by(thing => footing(thing).y) key i {
      if footing(thing).y < 380 { <Placed thing={thing} owner={owner} order={i}/> }
    }
    <g transform="translate({across(378, owner)} 378) scale(1.55)">
      <Figure person={owner} mood={@mood}/>
    </g>
    for i, thing in things key i {
      if footing(thing).y >= 380 { <Placed thing={thing} owner={owner} order={i}/> }
    }
  </svg>
}

// The things appear one after another, as if they were being carried in.
view Placed(thing: Thing, owner: Person, order: Int) {
  <g transform={placement(thing, owner)}>
    <g class="carried-in" style.animation-delay="{order * 200}ms">
      <title>"The {thing.noun}"</title>
      <Drawing thing={thing}/>
    </g>
  </g>
}

view Walls() {
  <rect class="wall" width={width} height="300"/>
  for x in 20..width by 40 {
    <rect class="stripe" x={x} width="12" height="300"/>
  }
  <rect class="floor" y="300" width={width} height="140"/>
  <path
    class="boards"
    d="M0 326h720M0 358h720M0 396h720M120 300v26M480 300v26M300 326v32M640 326v32M90 358v38M450 358v38M260 396v44M590 396v44"
  />
  <Shape paint="linen" d="M-2 288h724v13h-724z"/>
  <Shape paint="oak" d="M30 170h200v7h-200zM48 177h8v14zM204 177h8v14z"/>
  <Shape paint="oak" d="M468 160h48v6h-48zM488 166h8v12z"/>
  <ellipse class="rug" cx="360" cy="388" rx="230" ry="38"/>
  <Shape paint="linen" d="M312 42h136v146h-136z"/>
  <Shape paint="navy" d="M320 50h120v130h-120z"/>
  <Line paint="glow" d="M336 66h.1M362 84h.1M398 62h.1M424 92h.1M344 102h.1"/>
  <Rod paint="linen" d="M380 51v128M321 114h118"/>
  <Shape paint="linen" d="M304 186h152v8h-152z"/>
  <path class="shape curtain" d="M300 36h46q-6 62-32 84l4 56h-18zM460 36h-46q6 62 32 84l-4 56h18z"/>
  <Rod paint="walnut" d="M292 36h176"/>
}

// The player starts with a bare socket and one box.
view YourFittings() {
  <Line d="M250 0v52"/>
  <Shape paint="iron" d="M244 52h12v13h-12z"/>
  <Shape paint="pine" d="M176 316v-42h62v42zM176 274l-14-14h28l16 14z"/>
  <Line paint="walnut" d="M190 292h34M190 300h20"/>
}

// Whatever else happens, he has his suitcase and her photograph.
view HisFittings() {
  <Shape paint="walnut" d="M104 44h54v66h-54z"/>
  <Shape paint="peach" d="M110 50h42v54h-42z"/>
  <Shape paint="leaf" d="M115 104q2-17 16-17t16 17z"/>
  <Shape paint="steel" d="M119 80q-6-22 12-22t12 22z"/>
  <Ball paint="fair" x={131} y={76} r={10}/>
  <Line d="M127 74v1M135 74v1M127 80q4 4 8 0"/>
  <Rod paint="walnut" width={2} d="M198 278v-7h18v7"/>
  <Shape paint="umber" d="M178 316v-38h58v38z"/>
  <Patch paint="brass" d="M188 279h4v36h-4zM222 279h4v36h-4z"/>
}
