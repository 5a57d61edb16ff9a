// What nobody wanted, out by the street.
import ../rules/things { Thing }
import ./brush { Ball, Line, Rod, Shape }
import ./figures { Figure }
import ./pictures { Drawing }

pub view Curb(things: List<Thing>, label: Str) {
  // The more there is, the closer it's heaped.
  live step = min(125, 620 / max(things.size, 1))

  <svg class="curb" viewBox="0 0 1100 190" role="img" aria-label={label}>
    <rect width="1100" height="190" fill="#343462"/>
    <Line
      paint="glow"
      d="M230 30h.5M340 58h.5M430 22h.5M560 44h.5M700 18h.5M780 56h.5M900 28h.5M1060 40h.5"
    />
    <path d="M0 124v-26q140-30 300-6t280-8t300 6t220-8v42z" fill="#454573"/>
    <rect y="122" width="1100" height="46" fill="#4f6152"/>
    <rect y="164" width="1100" height="9" fill="#9a97a4"/>
    <rect y="173" width="1100" height="17" fill="#3a3845"/>
    <path d="M104 22l-70 142h210z" fill="#ffe683" opacity="0.2"/>
    <Rod paint="iron" width={5} d="M62 160v-120q0-26 38-24"/>
    <Shape paint="glow" d="M92 14h26l4 11h-34z"/>
    <Van/>
    if things.is_empty() {
      <text class="nothing" x="550" y="76">"Nothing was left for the curb."</text>
    } else {
      <g transform="translate(150 158) rotate(-5)">
        <Shape paint="pine" d="M-38 0v-42h76v42z"/>
        <text class="free" y="-13">"FREE"</text>
      </g>
    }
    for i, thing in things key i {
      <g transform="translate({280 + i * @step} {154 + i % 2 * 6})"><Drawing thing={thing}/></g>
    }
  </svg>
}

// Josie's van is driving away.
view Van() {
  <g transform="translate(930 172)">
    <path d="M150-34l40-10v30z" fill="#ffe683" opacity="0.4"/>
    <Shape paint="teal" d="M0-8v-70q0-8 8-8h104l22 40 16 6v32z"/>
    <Shape paint="glow" d="M86-76h22l16 30h-38z"/>
    <svg x="87" y="-72" width="26" height="26" viewBox="-20 -112 40 40">
      <Figure person={:amos}/>
    </svg>
    <Line paint="linen" d="M2-36h146"/>
    <Shape paint="red" d="M-2-30h6v14h-6z"/>
    <Ball paint="iron" x={32} y={-4} r={14}/>
    <Ball paint="iron" x={118} y={-4} r={14}/>
    <Ball paint="steel" x={32} y={-4} r={5}/>
    <Ball paint="steel" x={118} y={-4} r={5}/>
  </g>
}
