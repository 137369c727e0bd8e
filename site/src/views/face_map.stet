// The map of the faces. Each one that's been found is drawn small, with its leaves and ladybugs,
// and can be chosen to make a trip there.
import ../play
import ../rules/hexagon { Pinch }
import ../rules/plane { Outline, Point, origin, polar }
import ../rules/pose { corner_point }
import ../rules/strip { Face }
import ./art { PanelArt, PinchMark, leaf_on, placement, sitting_on }

// The size of the drawing. The ring is centered in its top square, which leaves room for a name
// below.
const map_width = 2.5
const map_height = 2.6

live faces = play.game.chart.faces()

// The faces stand in a ring, and are as large as their number allows.
live face_radius = 0.52 - 0.034 * F64(@faces.size)
live ring_radius = 1.18 - @face_radius

fn center_of(face: Face, faces: [Face], ring_radius: F64) -> Point {
  index = faces.find(face) else panic("{face.title} isn't on this map")
  polar(ring_radius, 360.0 * F64(index) / F64(faces.size))
}

pub view FaceMap() {
  live chart = play.game.chart
  live found = @faces.filter(face => @chart.has_found(face))

  <section class="map">
    <h2>"Map " <small id="found">"{@found.size} of {@faces.size} faces found"</small></h2>
    <div class="sheet">
      <svg
        id="map"
        viewBox="{-map_width / 2.0} {-map_width / 2.0} {map_width} {map_height}"
        role="img"
        aria-label="A map of {@found.map(face => face.title).join(", ")}"
      >
        for link in @chart.links() key (link.one, link.another) {
          from = center_of(link.one, @faces, @ring_radius)
          to = center_of(link.another, @faces, @ring_radius)
          ends = [link.one, link.another]
          <line
            class.walked={link.is_walked}
            class.current={ends.has(play.top_face) and ends.has(play.bottom_face)}
            data-link="{link.one.name} {link.another.name}"
            x1={from.x}
            y1={from.y}
            x2={to.x}
            y2={to.y}
          />
        }
        for face in @faces {
          if @chart.has_glimpsed(face) { <Station face={face}/> }
        }
      </svg>
      for face in @found { <Destination face={face}/> }
    </div>
  </section>
}

view Station(face: Face) {
  live center = center_of(face, @faces, @ring_radius)
  live is_found = play.game.chart.has_found(face)

  <g
    class="station"
    class.top={face == play.top_face}
    class.bottom={face == play.bottom_face}
    data-station={face.name}
    transform="translate({@center.x} {@center.y})"
  >
    <g transform="scale({@face_radius})">
      if @is_found {
        <Miniature face={face}/>
      } else {
        <polygon class="unknown" points={hexagon_points(0.62)}/>
        <text class="question" y="0.24">"?"</text>
      }
    </g>
    if @is_found {
      <text class="name" y={@face_radius + 0.115}>"{face.number()} {face.title}"</text>
    }
    for pinch in Pinch.all {
      if play.game.opens(pinch) == face {
        <PinchMark
          pinch={pinch}
          at={polar(@face_radius * if @is_found { 1.0 } else { 0.68 }, 0.0)}
          size={0.085}
        />
      }
    }
  </g>
}

// A button that lies over a face and its name, and what the trip there would cost.
view Destination(face: Face) {
  live center = center_of(face, @faces, @ring_radius)
  live across = 100.0 * (@center.x / map_width + 0.5)
  live top = 100.0 * (@center.y - 1.1 * @face_radius + map_width / 2.0) / map_height
  live tall = 100.0 * (2.1 * @face_radius + 0.15) / map_height
  live cost = play.ways.get(face).map(way => way.size.with_noun("move", "moves"))
  live label = match @cost {
    some(moves) => "Go to {face.title}: {moves}"
    none if face == play.top_face => "{face.title} is on top"
    none => face.title
  }

  // A button that's `disabled` would lose the focus at the end of its own trip.
  <button
    class="destination"
    data-destination={face.name}
    aria-label={@label}
    aria-disabled={@cost is none}
    style.left="{@across}%"
    style.top="{@top}%"
    style.width="{170.0 * @face_radius / map_width}%"
    style.height="{@tall}%"
    on.click={play.go_to(face)}
  ></button>
  if @cost is not none {
    // The further across the face is, the more of this lies to its left, so it stays on the map.
    <span
      class="cost"
      aria-hidden="true"
      style.left="{@across}%"
      style.bottom="{100.0 - @top - @tall}%"
      style.translate="{-@across}% 0"
    >
      {@label}
    </span>
  }
}

fn hexagon_points(radius: F64) -> Text {
  corners = List.filled_by(6, corner => corner_point(corner).times(radius))
  corners.map(corner => "{corner.x},{corner.y}").join(" ")
}

view Miniature(face: Face) {
  <g class="miniature">
    <polygon class="rim" points={hexagon_points(1.05)}/>
    for place, panel in play.game.strip.panels_of(face) key place {
      outline = Outline {
        tips: [origin, corner_point(place + place % 2), corner_point(place + 1 - place % 2)],
      }
      <g transform={placement(outline)} data-place={place}>
        <PanelArt
          face={face}
          leaf={leaf_on(panel, play.game.puzzle.leaves)}
          ladybugs={sitting_on(panel.triangle, play.game.position.perches)}
        />
      </g>
    }
  </g>
}
