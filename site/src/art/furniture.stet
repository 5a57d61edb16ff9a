// The large things. Each stands on the origin, and fits in a box that's 120 wide and 100 high.
import ./brush { Ball, Line, Patch, Rod, Shape }

pub view Bed() {
  <Rod paint="brass" width={2} d="M-27-50v-29M-14-50v-34M0-50v-36M14-50v-34M27-50v-29"/>
  <Rod paint="brass" d="M-41-20v-62M41-20v-62M-41-73Q0-99 41-73"/>
  <Ball paint="brass" x={-41} y={-85} r={4}/>
  <Ball paint="brass" x={41} y={-85} r={4}/>
  <Shape paint="linen" d="M-40-55h80l11 25h-102z"/>
  <Shape paint="linen" d="M-35-64q16-4 32 0l1 13q-18 3-35 0zM3-64q16-4 32 0l2 13q-17 3-35 0z"/>
  <Shape paint="rose" d="M-44-46h88l8 16v18h-104v-18z"/>
  <Rod paint="brass" width={2} d="M-34-11v-24M-17-11v-27M0-11v-28M17-11v-27M34-11v-24M-52-11h104"/>
  <Rod paint="brass" d="M-53-2v-38M53-2v-38M-53-31Q0-48 53-31"/>
  <Ball paint="brass" x={-53} y={-43} r={4}/>
  <Ball paint="brass" x={53} y={-43} r={4}/>
}

pub view Cot() {
  <Rod paint="oak" d="M-48-2l22-28M-26-2l-22-28M48-2l-22-28M26-2l22-28"/>
  <Shape paint="olive" d="M-50-44h100l7 13q-57 7-114 0z"/>
  <Rod paint="oak" d="M-57-30h114"/>
  <Shape paint="linen" d="M-49-52q13-5 27 0l1 13q-16 4-31 0z"/>
  <Shape paint="red" d="M16-50h30q6 6 2 14h-32q-5-7 0-14z"/>
  <Line paint="linen" d="M23-49q-4 6 0 12M39-49q4 6 1 12"/>
}

pub view Quilt() {
  <Rod paint="walnut" d="M-44-2v-76M44-2v-76M-48-72h96M-51-2h14M37-2h14"/>
  <Shape paint="linen" d="M-36-76h72v62q-18 4-36 0t-36 2z"/>
  <Patch paint="red" d="M-22-72l10 9-10 9-10-9zM22-54l10 9-10 9-10-9zM0-36l10 9-10 9-10-9z"/>
  <Patch paint="teal" d="M0-72l10 9-10 9-10-9zM-22-54l10 9-10 9-10-9zM22-36l10 9-10 9-10-9z"/>
  <Patch paint="brass" d="M22-72l10 9-10 9-10-9zM0-54l10 9-10 9-10-9zM-22-36l10 9-10 9-10-9z"/>
}

pub view Armchair() {
  <Rod paint="walnut" width={4} d="M-30-12l-3 10M30-12l3 10"/>
  <Shape paint="moss" d="M-31-30v-42q0-14 14-15h34q14 1 14 15v42z"/>
  <Shape paint="linen" d="M-13-87h26l-3 12-10 6-10-6z"/>
  <Line d="M-13-58h.1M0-54h.1M13-58h.1"/>
  <Shape paint="moss" d="M-36-28h72v17h-72z"/>
  <Shape paint="leaf" d="M-27-40q27 5 54 0v14h-54z"/>
  <Shape paint="moss" d="M-40-11v-29a9 9 0 1 1 14 0v29zM40-11v-29a9 9 0 1 0-14 0v29z"/>
}

pub view Rocker() {
  <Rod paint="oak" d="M-20-6l5-28M20-7l-4-27M-17-19h35M17-36l1-19M1-36v-19"/>
  <Rod paint="oak" width={2} d="M-9-36l-12-48"/>
  <Rod paint="oak" width={4} d="M-18-34q-5-30-14-57M-23-56h46"/>
  <Shape paint="oak" d="M-36-93l14-3 3 14-13 3z"/>
  <Shape paint="blue" d="M-18-41q21-6 41 0v7h-41z"/>
  <Rod paint="oak" width={4} d="M-20-33h45"/>
  <Rod paint="walnut" width={4} d="M-44-14Q0 6 40-12"/>
}

pub view Stool() {
  <Rod paint="red" width={4} d="M-24-2l9-48M24-2l-9-48"/>
  <Shape paint="linen" d="M-26-22h52v6h-52z"/>
  <Shape paint="red" d="M-22-58h44q4 4 0 9h-44q-4-5 0-9z"/>
  <Line paint="linen" d="M-19-28h-3M-18-33h-3M-17-37h-3M-16-43h-3"/>
  <Patch paint="linen" d="M4-56h9l-3 3h-6z"/>
}

pub view Dinette() {
  <Rod paint="walnut" d="M-34-48v38M34-48v38"/>
  <Rod paint="oak" width={5} d="M-46-48v45M46-48v45"/>
  <Shape paint="oak" d="M-50-52h100v11h-100z"/>
  <Shape paint="oak" d="M-46-66h92l12 11v4h-116v-4z"/>
  <Shape paint="linen" d="M-20-66h40l5 11v20h-50v-20z"/>
  <Line paint="red" d="M-24-41h48M-24-45h48M-14-65l-4 10v19M14-65l4 10v19"/>
}

pub view Treadle() {
  <Rod paint="iron" d="M-36-46q12 22-2 44M36-46q-12 22 2 44M-33-9h66M-30-9l18-36"/>
  <circle class="line iron" cx="14" cy="-27" r="13"/>
  <Line d="M14-40v26M1-27h26M5-36l18 18M23-36l-18 18"/>
  <Shape paint="walnut" d="M-42-50h19v13h-19zM23-50h19v13h-19z"/>
  <Shape paint="oak" d="M-47-55h94v6h-94z"/>
  <Shape paint="iron" d="M-24-55v-4h34v-14h-22v8h-10v-17h44v27z"/>
  <Line paint="brass" d="M-14-78h26M16-72v11"/>
  <Rod paint="steel" width={2} d="M26-83v16"/>
  <Shape paint="red" d="M4-90h6v8h-6z"/>
}

pub view Trunk() {
  <Shape paint="navy" d="M-44-1v-40q0-13 12-13h64q12 0 12 13v40z"/>
  <Shape paint="oak" d="M-30-54h8v53h-8zM22-54h8v53h-8z"/>
  <Line d="M-44-37h88"/>
  <Shape paint="brass" d="M-5-42h10v13h-10zM-44-10q9 0 9 9h-9zM44-10q-9 0-9 9h9z"/>
  <Shape paint="linen" d="M-17-23l15-3 2 12-15 3z"/>
  <Ball paint="rose" x={11} y={-15} r={6}/>
}

pub view Lamp() {
  <Rod paint="brass" d="M0-6v-64"/>
  <Shape paint="walnut" d="M-15-1q2-8 15-8t15 8z"/>
  <Ball paint="brass" x={0} y={-36} r={3}/>
  <Line d="M9-70v14"/>
  <Line paint="red" d="M-21-72v6M-15-72v6M-9-72v6M-3-72v6M3-72v6M15-72v6M21-72v6"/>
  <Shape paint="peach" d="M-11-97h22q2 16 12 25h-46q10-9 12-25z"/>
}
