// The strokes that every drawing is made of. A paint is a class in paints.css.

// A filled shape with an ink outline.
pub view Shape(paint: Literal, d: Str) {
  <path class="shape {paint}" d={d}/>
}

// A filled shape with no outline, for patterns and shading.
pub view Patch(paint: Literal, d: Str) {
  <path class="patch {paint}" d={d}/>
}

pub view Line(d: Str, paint: Literal = "ink") {
  <path class="line {paint}" d={d}/>
}

// A thick line with an outline, such as a chair's leg.
pub view Rod(paint: Literal, d: Str, width: Int = 3) {
  <path class="line ink" d={d} style.stroke-width={width + 3}/>
  <path class="line {paint}" d={d} style.stroke-width={width}/>
}

pub view Ball(paint: Literal, x: Int, y: Int, r: Int) {
  <circle class="shape {paint}" cx={x} cy={y} r={r}/>
}
