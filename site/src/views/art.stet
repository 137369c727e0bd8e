// What's printed on the paper. The hexagon, the map and the printout all draw their panels with
// this.
//
// A panel is drawn about its middle, with sides of 100 and its petals at the top.
import ../rules/hexagon { Pinch }
import ../rules/ladybugs { Ladybug, Leaf, Perch }
import ../rules/plane { Outline, Point }
import ../rules/strip { Face, Panel }

// The distance from a panel's middle to each of its tips.
const reach = 57.735

pub const triangle_points = "0,-57.735 50,28.868 -50,28.868"

// The SVG transform that lays a panel on this outline.
pub fn placement(outline: Outline) -> Text {
  across = outline.tips[1].minus(outline.tips[2]).times(0.01)
  down = outline.middle().minus(outline.tips[0]).times(1.0 / reach)
  numbers = [across.x, across.y, down.x, down.y, outline.middle().x, outline.middle().y]
  "matrix({numbers.map(number => number.to_fixed(5)).join(" ")})"
}

// The ladybug whose leaf is on this panel, if it has one.
pub fn leaf_on(panel: Panel, leaves: [Leaf]) -> Ladybug? {
  leaves.first_where(leaf => leaf.panel == panel)?.ladybug
}

pub fn sitting_on(triangle: Int, perches: [Perch]) -> List<Ladybug> {
  perches.filter(perch => perch.triangle == triangle).map(perch => perch.ladybug)
}

pub view PanelArt(face: Face, leaf: Ladybug?, ladybugs: [Ladybug]) {
  <g class="face-{face.name}" data-face={face.name}>
    <polygon class="paper" points={triangle_points}/>
    <Pattern face={face}/>
    if leaf is some(ladybug) { <LeafArt ladybug={ladybug}/> }
    <circle class="hole" r="4"/>
    <Huddle ladybugs={ladybugs}/>
  </g>
}

pub view Huddle(ladybugs: [Ladybug]) {
  for i, ladybug in ladybugs key i {
    <g transform={seat(i, ladybugs.size)}><LadybugArt ladybug={ladybug}/></g>
  }
}

// Ladybugs that share a triangle shrink a little, and sit round its hole.
fn seat(index: Int, count: Int) -> Text {
  if count == 1 { return "rotate(0)" }
  "rotate({360 * index / count}) translate(0 -11) scale(0.75)"
}

// One petal, growing downward from the origin.
table petal(face: Face) -> Str {
  :daisy    => "M0 3C4 12 4.5 31 0 31C-4.5 31 -4 12 0 3"
  :clover   => "M0 2L10 20C14 30 3 33 0 26C-3 33 -14 30 -10 20Z"
  :rose     => "M0 0L12 21C12 28 5 31 0 29C-5 31 -12 28 -12 21Z"
  :bluebell => "M0 2C7 13 5 20 12 27L4 26L0 33L-4 26L-12 27C-5 20 -7 13 0 2"
  :marigold => "M0 0L13 23Q12 29 7 27Q5 33 0 29Q-5 33 -7 27Q-12 29 -13 23Z"
  :violet   => "M0 2C15 22 9 31 0 31C-9 31 -15 22 0 2"
  :lotus    => "M0 2C12 18 7 26 0 34C-7 26 -12 18 0 2"
}

// Each tip has a sixth of a design, so a face looks different as each tip takes its turn in the
// center.
view Pattern(face: Face) {
  <g transform="translate(0 {-reach})">
    if face == :daisy {
      for degrees in [-20, 0, 20] {
        <path class="petal" d={petal(face)} transform="rotate({degrees})"/>
      }
    } else {
      <path class="petal" d={petal(face)}/>
      <path class="inner-petal" d={petal(face)} transform="scale(0.62)"/>
    }
    <path class="heart" d="M0 0L4.5 7.800A9 9 0 0 1 -4.5 7.800Z"/>
  </g>
  <g transform="rotate(120) translate(0 {-reach})">
    <path class="seeds" d="M0 8h0M-3.6 15.500h0M3.6 15.500h0M0 24h0M-8.2 22.500h0M8.2 22.500h0"/>
  </g>
  <g transform="rotate(240) translate(0 {-reach})">
    <path
      class="rings"
      d="M4 6.900A8 8 0 0 1 -4 6.900M8 13.900A16 16 0 0 1 -8 13.900M12 20.800A24 24 0 0 1 -12 20.8"
    />
  </g>
}

// The right half of each leaf. Their shapes differ as well as their colors.
table half_leaf(ladybug: Ladybug) -> Str {
  :ruby  => "M0 -27L5 -16L10 -19L8 -5L17 -12L18 -6L26 -7L22 3L26 7L13 14L15 20L0 17"
  :sunny => "M0 -10L3 -24Q12 -24 17 -18Q25 -14 26 -2C16 6 5 12 0 22"
  :skye  => "M0 -28C7 -28 8 -22 7 -17C19 -23 21 -12 13 -6C27 -9 27 3 15 7C24 12 17 21 0 20"
  :plum  => "M0 -28C4 -20 11 -15 11 -7C16 -9 21 -7 27 -5C24 3 19 6 17 8C20 12 20 17 20 21C12 22 5 20 0 16"
}

pub view LeafArt(ladybug: Ladybug) {
  <g class="leaf kind-{ladybug.name}" data-leaf={ladybug.name}>
    <path class="blade" d={half_leaf(ladybug)}/>
    <path class="blade shaded" d={half_leaf(ladybug)} transform="scale(-1 1)"/>
    <path class="veins" d="M0 26V-9M0 15Q5 4 15 -2M0 15Q-5 4 -15 -2"/>
  </g>
}

// The spots on the right wing.
table spots(ladybug: Ladybug) -> Str {
  :ruby  => "M5 -2.500h0M7.3 3.500h0M3.6 8.300h0"
  :sunny => "M3.5 -3h0M8 0h0M3.5 3h0M7.2 6.300h0M3 9.500h0"
  :skye  => "M5.5 2.500h0"
  :plum  => "M5.3 -1.500h0M5 6.500h0"
}

pub view LadybugArt(ladybug: Ladybug) {
  <g class="ladybug kind-{ladybug.name}" data-ladybug={ladybug.name}>
    // The pale edge keeps her from vanishing against her own leaf.
    <ellipse class="edge" rx="13.5" ry="16"/>
    for side in [1, -1] {
      <g transform="scale({side} 1)">
        <path
          class="legs"
          d="M9 -4L13 -6L14 -9M10 2L14.5 2L16.5 4M8 8L12 11L12.5 14M2 -13Q3 -18 6.5 -18.5"
        />
      </g>
    }
    <ellipse class="head" cy="-9" rx="6.5" ry="5.5"/>
    <path class="eyes" d="M-3.2 -11.300h0M3.2 -11.300h0"/>
    <circle class="shell" cy="2.3" r="11"/>
    <path class="seam" d="M0 -8.500V13"/>
    for side in [1, -1] {
      <path class="spots" d={spots(ladybug)} transform="scale({side} 1)"/>
    }
    <path class="gleam" d="M-8.3 -1Q-7.3 -5 -3.5 -6.5"/>
  </g>
}

// A ladybug beside her leaf. Whatever shows it gives it its size.
pub view Emblem(ladybug: Ladybug) {
  <svg class="emblem" viewBox="-22 -30 102 60" aria-hidden="true">
    <g transform="scale(1.25)"><LadybugArt ladybug={ladybug}/></g>
    <g transform="translate(52 0)"><LeafArt ladybug={ladybug}/></g>
  </svg>
}

// The triangle that stands for a pinch.
pub view PinchMark(pinch: Pinch, at: Point, size: F64) {
  <polygon
    class="pinch-mark pinch-{pinch.name}"
    points={if pinch == :up { "0,-1 1,0.7 -1,0.7" } else { "0,1 1,-0.7 -1,-0.7" }}
    transform="translate({at.x} {at.y}) scale({size})"
  />
}
