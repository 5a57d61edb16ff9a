// The sky, the house and the fence behind the lawn. The colors of dusk are in house.css.
import ../rules/clock { Minute, sundown }
import ./brush { Ball, Line, Patch, Rod, Shape }
import ./figures { Figure, Mood }

pub view Backdrop(minute: Minute, mood: Mood) {
  <svg viewBox="0 0 1000 200" role="img" aria-label="Amos, in front of his house">
    <Sky minute={minute}/>
    <g class="land">
      <Patch paint="moss" d="M0 200v-50q120-40 260-8t300 4t240 6t200-4v52z"/>
      <Patch paint="leaf" d="M0 200v-26q300-22 560-6t440 0v32z"/>
      <Fence/>
      <Tree/>
      <House/>
      <Sign/>
    </g>
    <path class="windows" d="M122 113h38v42h-38zM300 113h38v42h-38zM218 45h24v24h-24z"/>
    <Line d="M141 113v42M122 134h38M319 113v42M300 134h38M230 45v24M218 57h24"/>
    <g transform="translate(412 197) scale(.92)"><Figure person={:amos} mood={mood}/></g>
  </svg>
}

// The sun follows a quarter of an arc, and is half behind the hills at sundown.
view Sky(minute: Minute) {
  live gone = F64(minute) / F64(sundown)
  live sun_x = 520.0 + 400.0 * @gone
  live sun_y = 34.0 + 122.0 * @gone * @gone

  <defs>
    <linearGradient id="sky" x2="0" y2="1">
      <stop class="zenith" offset="0"/>
      <stop class="horizon" offset="0.8"/>
    </linearGradient>
  </defs>
  <rect width="1000" height="200" fill="url(#sky)"/>
  <path class="track" d="M520 34q200 0 400 122"/>
  <g class="sun" transform="translate({@sun_x.to_fixed(0)} {@sun_y.to_fixed(0)})">
    <circle r="44" opacity="0.18"/>
    <circle r="32" opacity="0.3"/>
    <circle r="22"/>
  </g>
  <path
    class="clouds"
    d="M400 52q2-14 18-12q8-16 26-8q16-2 18 12q12 0 12 8zM800 44q4-12 18-10q10-14 26-4q20-4 24 14zM600 104q4-10 16-8q10-10 22-2q14 0 16 10z"
  />
}

view House() {
  <Shape paint="clay" d="M296 20h22v50h-22z"/>
  <Shape paint="linen" d="M98 92l132-72 132 72v106h-264z"/>
  <Line
    paint="pine"
    d="M100 106h260M100 122h260M100 138h260M100 154h260M100 170h260M130 78h200M158 62h144"
  />
  <Shape paint="slate" d="M230 8l152 84-8 10-144-78-144 78-8-10z"/>
  <Shape
    paint="teal"
    d="M108 111h12v46h-12zM162 111h12v46h-12zM286 111h12v46h-12zM340 111h12v46h-12z"
  />
  <Shape paint="red" d="M207 106h46v78h-46z"/>
  <Line d="M215 114h30v26h-30zM215 150h30v26h-30z"/>
  <Ball paint="brass" x={248} y={146} r={2}/>
  <Shape paint="steel" d="M198 184h64v7h-64zM190 191h80v7h-80z"/>
  <Shape
    paint="moss"
    d="M92 198q-6-24 16-24q10-14 26-4q20-6 24 10q16 2 12 18zM290 198q-4-18 14-18q8-14 24-6q22-8 28 8q14 2 12 16z"
  />
  <Line paint="rose" d="M110 184h1M130 178h1M148 188h1M310 188h1M334 182h1M352 189h1"/>
}

view Tree() {
  <Rod paint="walnut" width={12} d="M42 192v-90"/>
  <Shape
    paint="moss"
    d="M-10 120v-84q14-26 44-16q30-12 44 14q28 8 18 38q12 30-18 40q-16 20-44 8q-24 12-44 0z"
  />
  <Line paint="leaf" d="M14 54q8-8 16-2M52 46q8-4 14 4M40 88q8 6 16 0M8 94q6 6 12 2"/>
}

view Fence() {
  <Shape paint="linen" d="M362 176h640v5h-640zM362 189h640v5h-640z"/>
  for x in 372..1000 by 19 {
    <Shape paint="linen" d="M{x} 199v-28l5-6 5 6v28z"/>
  }
}

view Sign() {
  <g transform="translate(530 198) rotate(-3)">
    <Rod paint="walnut" d="M-44 0v-30M44 0v-30"/>
    <Shape paint="pine" d="M-66-62h132v46h-132z"/>
    <text class="sign" y="-43">"EVERYTHING GOES"</text>
    <text class="sign" y="-25">"BY SUNDOWN"</text>
  </g>
}
