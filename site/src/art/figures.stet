// The people. Each stands on the origin, and is about 110 high.
import ../rules/people { Person }
import ./brush { Ball, Line, Patch, Rod, Shape }

pub type Mood = guarded | easy | wistful | hurt

pub view Figure(person: Person, mood: Mood = :easy) {
  match person {
    :amos => <Amos mood={mood}/>
    :dealer => <Dealer/>
    :nurse => <Nurse/>
    :boy => <Boy/>
    :you => <You/>
  }
}

// A person's head and shoulders.
pub view Portrait(person: Person, mood: Mood = :easy) {
  <svg
    class="portrait"
    viewBox={if person == :boy { "-24 -92 48 48" } else { "-24 -117 48 48" }}
    aria-hidden="true"
    data-person={person.name}
    data-mood={mood.name}
  >
    <Figure person={person} mood={mood}/>
  </svg>
}

table mouth(mood: Mood) -> Str {
  :guarded => "M-3-83h6"
  :easy    => "M-4-84q4 4 8 0"
  :wistful => "M-3-83q3 2 6-1"
  :hurt    => "M-3-82q3-3 6 0"
}

table brows(mood: Mood) -> Str {
  :guarded => "M-9-100h6M9-100h-6"
  :easy    => "M-9-100q3-2 6-1M9-100q-3-2-6-1"
  :wistful => "M-9-99l6-3M9-99l-6-3"
  :hurt    => "M-9-102l6 3M9-102l-6 3"
}

view Amos(mood: Mood) {
  <Rod paint="walnut" width={2} d="M25-1v-42q0-6-6-4"/>
  <Rod paint="slate" width={8} d="M-6-42v37M6-42v37"/>
  <Shape paint="iron" d="M-15 0q0-6 13-5v5zM15 0q0-6-13-5v5z"/>
  <Rod paint="clay" width={7} d="M-13-72q-7 12-6 27M13-72q7 11 7 23"/>
  <Shape paint="clay" d="M-14-77q14-6 28 0l2 39h-32z"/>
  <Shape paint="linen" d="M-6-79h12l-6 16z"/>
  <Line d="M0-63v25M3-56h.1M3-48h.1"/>
  <Ball paint="fair" x={20} y={-46} r={3}/>
  <Shape paint="linen" d="M-11-103q-8 4-4 14h30q4-10-4-14z"/>
  <ellipse class="shape fair" cy="-94" rx="12.5" ry="15"/>
  <g class="fine">
    <Line d="M-10-95a4 4 0 1 0 8 0a4 4 0 1 0-8 0M2-95a4 4 0 1 0 8 0a4 4 0 1 0-8 0M-2-95h4"/>
    <Shape paint="linen" d="M0-90q-6 0-8 5q5 1 8-2q3 3 8 2q-2-5-8-5z"/>
    <Line d={mouth(mood)}/>
  </g>
  <Line paint="slate" d={brows(mood)}/>
  <Line d="M-6-95h.1M6-95h.1"/>
}

view Face() {
  <Line d="M-4-93v1M4-93v1M-3-86q3 2 6 0"/>
}

view Dealer() {
  <Rod paint="iron" d="M-5-26v24h-4M5-26v24h4"/>
  <Shape paint="plum" d="M-12-78q12-5 24 0l7 54h-38z"/>
  <Rod paint="plum" width={6} d="M-12-73q-9 14 2 20M12-73q8 12 6 26"/>
  <Shape paint="brass" d="M11-44h15l2 13h-19z"/>
  <Shape paint="steel" d="M-12-98q-6 12 0 16h24q6-4 0-16z"/>
  <Ball paint="fair" x={0} y={-91} r={11}/>
  <Face/>
  <Shape paint="plum" d="M-21-97q10-5 11-6q1-10 10-10t10 10q1 1 11 6q-21-3-42 0z"/>
  <Line paint="linen" d="M-7-77q7 9 14 0"/>
}

view Nurse() {
  <Rod paint="teal" width={8} d="M-6-42v37M6-42v37"/>
  <Shape paint="linen" d="M-15 0q0-6 13-5v5zM15 0q0-6-13-5v5z"/>
  <Rod paint="tan" width={5} d="M-15-68q-5 10-3 24M15-68q5 10 3 24"/>
  <Shape paint="teal" d="M-13-79h8l5 7 5-7h8l8 14-7 3v23h-28v-23l-7-3z"/>
  <Shape paint="linen" d="M4-66h7v6h-7z"/>
  <Ball paint="tan" x={0} y={-91} r={12}/>
  <Shape paint="iron" d="M-12-93q-3-15 12-14t12 14q-3-7-8-7q-11 3-16 7z"/>
  <Face/>
}

view Boy() {
  <Rod paint="umber" width={4} d="M-5-20v17M5-20v17M-11-50q-6 8-5 20M11-50q6 8 5 20"/>
  <Shape paint="red" d="M-13 0q0-6 11-5v5zM13 0q0-6-11-5v5z"/>
  <Shape paint="navy" d="M-10-30h20l1 13h-22z"/>
  <Shape paint="brass" d="M-10-55h20l6 10-6 2v14h-20v-14l-6-2z"/>
  <Line paint="linen" d="M-9-44h18M-9-37h18"/>
  <g transform="translate(0 25)">
    <Ball paint="umber" x={0} y={-91} r={12}/>
    <Shape paint="red" d="M-12-97q2-11 12-11t12 9l9 2z"/>
    <Face/>
  </g>
}

// The player is seen from behind, so that it could be anyone.
view You() {
  <Rod paint="navy" width={7} d="M-6-42v37M6-42v37"/>
  <Shape paint="linen" d="M-12 0q0-7 10-5v5zM12 0q0-7-10-5v5z"/>
  <Rod paint="brass" width={7} d="M-13-73q-7 12-5 28M13-73q7 12 5 28"/>
  <Shape paint="brass" d="M-14-78q14-5 28 0l1 38h-30z"/>
  <Ball paint="walnut" x={0} y={-91} r={12}/>
  <Shape paint="red" d="M-12-94q0-15 12-15t12 15z"/>
  <Shape paint="brass" d="M-11-80q11 4 22 0q-2 15-11 15t-11-15z"/>
}
