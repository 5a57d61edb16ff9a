// The drawing of each thing.
import ../rules/things { Thing }
import ./furniture
import ./keepsakes

// This goes inside an <svg>, and stands on the origin.
pub view Drawing(thing: Thing) {
  <g class="drawing" data-thing={thing.name}>
    match thing {
      :bed => <furniture.Bed/>
      :cot => <furniture.Cot/>
      :quilt => <furniture.Quilt/>
      :armchair => <furniture.Armchair/>
      :rocker => <furniture.Rocker/>
      :stool => <furniture.Stool/>
      :dinette => <furniture.Dinette/>
      :treadle => <furniture.Treadle/>
      :trunk => <furniture.Trunk/>
      :lamp => <furniture.Lamp/>
      :lantern => <keepsakes.Lantern/>
      :moon => <keepsakes.Moon/>
      :china => <keepsakes.China/>
      :pot => <keepsakes.Pot/>
      :percolator => <keepsakes.Percolator/>
      :records => <keepsakes.Records/>
      :painting => <keepsakes.Painting/>
      :lemon => <keepsakes.Lemon/>
    }
  </g>
}

fn is_small(thing: Thing) -> Bool { thing.need is :light | :kitchen | :joy and thing != :lamp }

// A thing by itself, to go beside its name.
pub view Thumbnail(thing: Thing) {
  <svg
    class="thumbnail"
    viewBox={if is_small(thing) { "-45 -72 90 75" } else { "-62 -100 124 103" }}
    aria-hidden="true"
  >
    <Drawing thing={thing}/>
  </svg>
}

// A thing as it's set out for the sale.
pub view OnDisplay(thing: Thing) {
  <svg viewBox="-62 -100 124 108" aria-hidden="true">
    <ellipse class="shadow" rx="52" ry="7"/>
    if is_small(thing) {
      <keepsakes.Crate/>
      <g transform="translate(0 -25)"><Drawing thing={thing}/></g>
    } else {
      <Drawing thing={thing}/>
    }
  </svg>
}
