// The workshop's strip, with a button on each panel.
import widgets/list_keys
import ../presses
import ../rules/hexagon { fold }
import ../rules/ladybugs { Ladybug, Leaf }
import ../rules/layout { Layout }
import ../rules/net { spread_out }
import ../rules/news { names }
import ../rules/plane { Outline, Point }
import ../rules/strip { Panel }
import ../rules/verdict { Reach }
import ./art { PanelArt, placement, sitting_on, triangle_points }
import ./net_art { label_at }

// On a window that's narrower than this, the strip runs downward, so that it's still big enough to
// tap.
const narrow_window = 736

pub view Workbench(layout: Layout, reach: Reach, chosen: Ladybug, on.pick: Panel) {
  var is_upright = Window.size().0 < narrow_window

  // The one panel that Tab stops at.
  var cursor = Panel { triangle: 0, side: :front }

  live strip = fold(layout.paper.design()).0
  live spread = spread_out(@strip, @is_upright)

  task follow_window {
    loop {
      await Window.wait_for(["resize"])
      @is_upright = Window.size().0 < narrow_window
    }
  }

  fn hear(event: KeyEvent) {
    (along, across) = if @is_upright {
      (list_keys.Axis.column, list_keys.Axis.row)
    } else {
      (list_keys.Axis.row, list_keys.Axis.column)
    }

    if event.key is "Enter" | " " {
      if not event.repeat { on.pick(@cursor) }
    } else if list_keys.move_for(event.key, along) is some(move) {
      count = layout.paper.triangle_count
      triangle =
        list_keys.item_after(move, Size(@cursor.triangle), count, :wrap, _ => true) else return
      Window.focus("panel-{Panel { ..@cursor, triangle }.name()}")
    } else if list_keys.move_for(event.key, across) is not none {
      Window.focus("panel-{@cursor.reverse().name()}")
    } else {
      return
    }

    event.prevent_default()
  }

  <svg
    id="workbench"
    class.upright={@is_upright}
    class.lit={layout.seat_of(chosen) is not none}
    viewBox="0 0 {@spread.1.x} {@spread.1.y}"
    style.max-width="{@spread.1.x * if @is_upright { 6.0 } else { 8.5 }}rem"
    role="group"
    aria-label="Both sides of the strip"
    aria-describedby="bench-keys"
  >
    for (panel, outline) in @spread.0 key panel.name() {
      owner = layout.owner_of(panel)
      ladybugs = sitting_on(panel.triangle, layout.perches())
      is_idle = owner is some(ladybug) and reach.is_idle(Leaf { ladybug, panel })
      is_highlighted = reach.has(chosen, panel)
      <g data-panel={panel.name()} class.idle={is_idle} class.highlighted={is_highlighted}>
        <g transform={placement(outline)}>
          <PanelArt face={@strip.face_on(panel)} leaf={owner} ladybugs={ladybugs}/>
          <polygon class="shade" points={triangle_points}/>
          <polygon class="rim" points={triangle_points}/>
        </g>
        <text class="name" y="5" transform={label_at(near_tip(outline, -1.0))}>{panel.name()}</text>
        if is_idle {
          <g class="tag" transform={label_at(near_tip(outline, 1.0))}>
            <rect x="-16" y="-9" width="32" height="18" rx="6"/>
            <text y="5">"idle"</text>
          </g>
        }
        <polygon
          id="panel-{panel.name()}"
          class="target"
          points={triangle_points}
          transform={placement(outline)}
          role="button"
          data-allow-double-press={if presses.are_panel_taps_meant { some("") } else { none }}
          tabindex={if panel == @cursor { 0 } else { -1 }}
          aria-label={panel.name()}
          aria-description={contents(ladybugs, owner, is_idle, is_highlighted)}
          on.focus={@cursor = panel}
          on.click={on.pick(panel)}
          on.keydown={hear(event)}
        />
      </g>
    }
  </svg>
}

// A place for a word, toward the panel's leftmost tip for -1, and its rightmost for 1.
fn near_tip(outline: Outline, direction: F64) -> Point {
  var tip = outline.tips[0]
  for other in outline.tips {
    if other.minus(tip).dot(Point { x: direction, y: 0.1 * direction }) > 0.0 { tip = other }
  }

  outline.middle().toward(tip, 0.55)
}

fn contents(ladybugs: [Ladybug], owner: Ladybug?, is_idle: Bool, is_highlighted: Bool) -> Text {
  var parts = List<Text>()
  if not ladybugs.is_empty() { parts.push(names(ladybugs)) }
  if owner is some(ladybug) {
    parts.push("{ladybug.title}’s {if is_idle { "idle leaf" } else { "leaf" }}")
  }

  if is_highlighted { parts.push("highlighted") }
  parts.join(", ")
}
