// The hexagon itself, as it's seen from above or in the mirror.
import ../motion
import ../play
import ../rules/news { arrivals }
import ../rules/pose { Viewpoint, at_rest, corner_point, has_refolded, in_motion }
import ./art { PanelArt, leaf_on, placement, sitting_on, triangle_points }

live position = match motion.current {
  some(moving) if has_refolded(moving.move, moving.progress) => moving.to
  some(moving) => moving.from
  none => play.game.position
}

// A ladybug that has just stepped across is ringed while the paper opens.
live newcomers = match motion.current {
  some(moving) => arrivals(moving.from, @position)
  none => []
}

pub view HexagonArt(viewpoint: Viewpoint) {
  live facets = match motion.current {
    some(moving) => in_motion(@position.hexagon, moving.move, moving.progress, viewpoint)
    none => at_rest(@position.hexagon, viewpoint)
  }

  if motion.current is none and viewpoint == :above { <Layers/> }
  for facet in @facets key facet.place {
    <g
      transform={placement(facet.outline)}
      data-place={facet.place}
      data-triangle={facet.panel.triangle}
    >
      <PanelArt
        face={play.game.strip.face_on(facet.panel)}
        leaf={leaf_on(facet.panel, play.game.puzzle.leaves)}
        ladybugs={sitting_on(facet.panel.triangle, @position.perches)}
      />
      if @newcomers.any(perch => perch.triangle == facet.panel.triangle) {
        <circle class="halo" r="24"/>
      }
      <polygon
        points={triangle_points}
        fill={if facet.shade > 0.0 { "#14261c" } else { "white" }}
        opacity={(0.4 * facet.shade.abs()).to_fixed(3)}
      />
    </g>
  }
}

// The edges of the sheets below the top one, peeping out along the rim of each pat.
view Layers() {
  for place, pat in @position.hexagon.pats key place {
    for depth in 1..pat.thickness() {
      outward = corner_point(place).plus(corner_point(place + 1)).times(0.011 * F64(depth))
      inset = 0.03 * F64(depth)
      from = corner_point(place).toward(corner_point(place + 1), inset).plus(outward)
      to = corner_point(place + 1).toward(corner_point(place), inset).plus(outward)
      <line class="layer" data-under={place} x1={from.x} y1={from.y} x2={to.x} y2={to.y}/>
    }
  }
}
