// The hexagon itself, as it's seen from above or in the mirror.
import ../play
import ../rules/ladybugs { Position }
import ../rules/pose { Facet, Viewpoint, at_rest }
import ./art { PanelArt, leaf_on, placement, sitting_on, triangle_points }

pub view Paper(viewpoint: Viewpoint) {
  live position = play.game.position
  live facets = at_rest(@position.hexagon, viewpoint)

  for facet in @facets key facet.place {
    <g
      transform={placement(facet.outline)}
      data-place={facet.place}
      data-triangle={facet.panel.triangle}
    >
      <PanelArt
        face={play.game.strip.face_on(facet.panel)}
        leaf={leaf_on(facet.panel, play.game.puzzle.leaves)}
        ladybugs={sitting_on(facet.panel.triangle, @position.perches)}
      />
    </g>
  }
}
