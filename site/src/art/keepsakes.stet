// The small things. Each stands on the origin, and is no more than 70 high.
import ./brush { Ball, Line, Patch, Rod, Shape }

pub view Lantern() {
  <Line d="M-13-44q-2-22 13-22t13 22"/>
  <Rod paint="red" width={2} d="M-13-9q-6-20 0-36h26q6 16 0 36"/>
  <Shape paint="glow" d="M-6-40q-9 16 0 28h12q9-12 0-28z"/>
  <Patch paint="peach" d="M0-30q6 10 0 15q-6-5 0-15z"/>
  <Shape paint="red" d="M-16-1v-7q16-9 32 0v7zM-9-40l3-13h12l3 13z"/>
}

pub view Moon() {
  <Shape paint="navy" d="M-16-1q1-10 16-10t16 10z"/>
  <Shape paint="glow" d="M6-57a24 24 0 1 0 17 36a20 20 0 0 1-17-36z"/>
  <Line d="M-15-37q3 3 6 0M-9-24q4 4 8 2"/>
  <Shape paint="brass" d="M17-48l2 4 5 1-4 3 1 5-4-3-4 3 1-5-4-3 5-1z"/>
}

pub view China() {
  <Ball paint="linen" x={-8} y={-26} r={24}/>
  <circle class="line blue" cx="-8" cy="-26" r="19" stroke-dasharray="1 4"/>
  <circle class="line blue" cx="-8" cy="-26" r="13"/>
  <Shape paint="linen" d="M-34-9h34l-5 4h-24zM-34-5h34l-5 4h-24z"/>
  <Rod paint="linen" width={1} d="M29-19q10 1 0 10"/>
  <Shape paint="linen" d="M7-22h23q0 18-11 18t-12-18zM3-5h31l-5 4h-21z"/>
  <Line paint="blue" d="M9-17h19"/>
}

pub view Pot() {
  <Rod paint="oak" d="M10-36l14-22"/>
  <Rod paint="iron" width={2} d="M-25-29h-8v7h8M25-29h8v7h-8"/>
  <Shape paint="teal" d="M-25-35h50v26q0 8-8 8h-34q-8 0-8-8z"/>
  <Shape paint="linen" d="M-28-39h56v5h-56z"/>
  <Patch paint="iron" d="M9-15l7-3 3 6-7 3z"/>
  <Line paint="linen" d="M-18-27v15"/>
}

pub view Percolator() {
  <Rod paint="iron" d="M13-37q18 2 3 26"/>
  <Shape paint="steel" d="M-14-16l-13-21h6l9 8z"/>
  <Shape paint="steel" d="M-11-41h22l6 40h-34z"/>
  <Ball paint="glow" x={0} y={-51} r={4}/>
  <Shape paint="steel" d="M-12-41q12-13 24 0z"/>
  <Patch paint="iron" d="M-15-8q8-5 15-1t15-2l1 9h-32z"/>
  <Line paint="linen" d="M-6-35l-3 19"/>
}

pub view Records() {
  <Shape paint="red" d="M-28-29l3-31h50l3 31z"/>
  <Shape paint="linen" d="M-22-33l2-22h40l2 22z"/>
  <Shape paint="oak" d="M-28-30h56l7 12h-70z"/>
  <ellipse class="shape iron" cx="-4" cy="-25" rx="20" ry="5"/>
  <ellipse class="patch brass" cx="-4" cy="-25" rx="5" ry="1.6"/>
  <Rod paint="steel" width={1} d="M23-29l-4 4-9 1"/>
  <Shape paint="red" d="M-35-18h70v17h-70z"/>
  <Line paint="linen" d="M-28-13h30M-28-9h30M-28-5h30"/>
  <Ball paint="linen" x={15} y={-9} r={3}/>
  <Ball paint="linen" x={26} y={-9} r={3}/>
}

pub view Painting() {
  <Shape paint="brass" d="M-35-54h70v53h-70z"/>
  <Shape paint="peach" d="M-29-48h58v41h-58z"/>
  <Patch paint="moss" d="M-28-26l9-15 7 10 6-7 9 12 12-8 13 8z"/>
  <Patch paint="blue" d="M-28-26h56v18h-56z"/>
  <Patch paint="glow" d="M12-41a4 4 0 1 0 .1-.1z"/>
  <Patch paint="red" d="M-8-17h19l-4 4h-12z"/>
  <Line d="M-2-18v-4M4-18v-3"/>
}

pub view Lemon() {
  <Rod paint="walnut" width={2} d="M0-18v-18l-8-9M0-34l9-12"/>
  <Shape
    paint="leaf"
    d="M-16-37q-12-5-5-15q-2-12 11-11q9-10 18-1q14-1 12 11q7 11-5 16q-16 5-31 0z"
  />
  <Line paint="moss" d="M-13-53l4-3M4-58l4 2M-2-44l4-3M13-48l3 2"/>
  <ellipse class="shape glow" cx="10" cy="-37" rx="4" ry="5"/>
  <Shape paint="clay" d="M-13-17h26l-4 16h-18zM-15-22h30v6h-30z"/>
}

// On the lawn, each small thing is set out on one of these.
pub view Crate() {
  <Shape paint="pine" d="M-38-26h76v25h-76z"/>
  <Line paint="oak" d="M-30-18h60M-30-9h60"/>
  <Line d="M-31-26v25M31-26v25"/>
}
