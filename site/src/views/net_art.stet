// The strip laid flat, with its front above its back.
import ../rules/ladybugs { Leaf, Perch }
import ../rules/net { Cell, Net }
import ../rules/plane { Point }
import ../rules/strip { Face, Panel }
import ./art { Huddle, PanelArt, leaf_on, placement, sitting_on, triangle_points }

// What to draw on the strip. Panels of any face that isn't in `faces` are left blank.
pub data Contents {
  faces: List<Face>,
  leaves: List<Leaf>,
  perches: List<Perch>,
  outlined: List<Panel> = [],
}

pub view NetArt(net: Net, contents: Contents, children: view(), ...svg) {
  <svg viewBox="0 0 {net.width} {net.height}" role="img" ...>
    for side, cells in [net.front, net.back] key side {
      <g class={if side == 0 { "front" } else { "back" }}>
        for index, cell in cells key index {
          <g data-place={index}><CellArt cell={cell} contents={contents}/></g>
        }
        for index, cell in cells key index {
          if cell.ink is :panel(panel, _) and contents.outlined.has(panel) {
            <polygon
              class="outlined"
              data-outlined={index}
              points={triangle_points}
              transform={placement(cell.outline)}
            />
          }
        }
      </g>
    }
    children()
  </svg>
}

view CellArt(cell: Cell, contents: Contents) {
  match cell.ink {
    :panel(panel, face) if contents.faces.has(face) => {
      <g transform={placement(cell.outline)}>
        <PanelArt
          face={face}
          leaf={leaf_on(panel, contents.leaves)}
          ladybugs={sitting_on(panel.triangle, contents.perches)}
        />
      </g>
      <g
        class="face-number"
        transform={label_at(cell.outline.middle().toward(cell.outline.at(:rings), 0.6))}
      >
        <circle r="7"/>
        <text y="3.6">{face.number()}</text>
      </g>
    }
    :panel(panel, _) => {
      <g transform={placement(cell.outline)}>
        <polygon class="blank" points={triangle_points}/>
        <Huddle ladybugs={sitting_on(panel.triangle, contents.perches)}/>
      </g>
    }
    :glue => {
      <polygon class="glue" points={triangle_points} transform={placement(cell.outline)}/>
      <text class="word" y="4" transform={label_at(cell.outline.middle())}>"glue"</text>
    }
  }
}

// Words are placed apart from their panels, so that they're never upside down or mirrored.
pub fn label_at(point: Point) -> Text { "translate({point.x} {point.y}) scale(0.01)" }
