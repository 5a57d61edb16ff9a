// What nobody wanted, out by the street.
import ../rules/things { Thing }
import ./brush { Rod, Shape }
import ./pictures { Drawing }

pub view Curb(things: List<Thing>, label: Str) {
  // The more there is, the closer it's heaped.
  live step = min(125, 760 / max(things.size, 1))

  <svg class="curb" viewBox="0 0 1100 190" role="img" aria-label={label}>
    <rect width="1100" height="190" fill="#343462"/>
    <rect y="122" width="1100" height="46" fill="#4f6152"/>
    <rect y="164" width="1100" height="9" fill="#9a97a4"/>
    <rect y="173" width="1100" height="17" fill="#3a3845"/>
    <path d="M104 22l-70 142h210z" fill="#ffe683" opacity="0.2"/>
    <Rod paint="iron" width={5} d="M62 160v-120q0-26 38-24"/>
    <Shape paint="glow" d="M92 14h26l4 11h-34z"/>
    if things.is_empty() {
      <text class="nothing" x="620" y="80">"Nothing was left for the curb."</text>
    } else {
      <g transform="translate(150 158) rotate(-5)">
        <Shape paint="pine" d="M-38 0v-42h76v42z"/>
        <text class="free" y="-13">"FREE"</text>
      </g>
    }
    for i, thing in things key i {
      <g transform="translate({280 + i * @step} {154 + i % 2 * 6})"><Drawing thing={thing}/></g>
    }
  </svg>
}
