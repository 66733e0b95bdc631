// A glass in SVG. Its origin is the middle of its foot.
import ./flavor { Flavor }
import ./glass { capacity, slosh_line }
import ./layers { describe }

const layer_height = 23
const floor_y = -16
pub const rim_y = floor_y - capacity * layer_height - 7

// The height of the surface when a glass holds this many measures.
pub fn surface_y(measures: Int) -> Int { floor_y - measures * layer_height }

pub view Picture(layers: [Flavor], is_garnished: Bool = false) {
  <path class="back" d="M -35 {rim_y} q 5 6 5 14 V -16 H 30 V {rim_y + 14} q 0 -8 5 -14 Z"/>
  if is_garnished { <Garnish measures={layers.size}/> }

  // A layer keeps its key when a heavier one sinks past it, so it's seen to rise. They're
  // drawn from the top down, so that the one that's sinking passes in front.
  for i, flavor in reverse layers key (flavor, layers[..i].count(below => below == flavor)) {
    <Layer flavor={flavor} top={surface_y(i + 1)}/>
  }
  <path class="shine" d="M -22 {rim_y + 20} V -28"/>
  <path
    class="foot"
    d="M -31 -17 H 31 V -12 q 0 5 -8 6 q 9 1 9 6 H -32 q 0 -5 9 -6 q -8 -1 -8 -6 Z"
  />
  <path class="wall" d="M -35 {rim_y} q 5 6 5 14 V -16 M 35 {rim_y} q -5 6 -5 14 V -16"/>
  if not is_garnished {
    <path class="slosh-line" d="M -36 {surface_y(slosh_line)} H 36"/>
  }
}

// A glass in an <svg> of its own, for use outside the machine.
pub view Standalone(layers: [Flavor], is_garnished: Bool = true, ...svg) {
  <svg class="standalone" viewBox="-42 -168 84 172" role="img" aria-label={describe(layers)} ...>
    <Picture layers={layers} is_garnished={is_garnished}/>
  </svg>
}

view Layer(flavor: Flavor, top: Int) {
  <g class="layer flavor-{flavor.name}" style.translate="0 {top}px">
    <rect class="syrup" x="-29" width="58" height={layer_height + 1}/>
    if flavor == :ice {
      for x in [-27, -8, 10] {
        <rect
          class="cube"
          x={x}
          y="3"
          width="17"
          height="17"
          rx="4"
          transform="rotate({x / 2 - 3} {x + 8} 11)"
        />
      }
    } else {
      <text y="17">{flavor.letter}</text>
    }
  </g>
}

view Garnish(measures: Int) {
  <g class="garnish">
    <path class="straw" d="M 4 -20 L 16 {rim_y - 14} l 18 -9"/>
    <path class="straw stripes" d="M 4 -20 L 16 {rim_y - 14} l 18 -9"/>
    <g transform="translate(-7 {surface_y(measures) - 8})">
      <path class="stem" d="M 0 -6 q 0 -12 9 -16"/>
      <circle class="cherry" r="10"/>
      <circle class="glint" cx="-3" cy="-4" r="2.5"/>
    </g>
  </g>
}
