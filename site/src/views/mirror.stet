// The underside of the hexagon, which is the face that the next pinch folds shut.
import ../motion
import ../play
import ../rules/grip { handles }
import ../rules/hexagon { Pinch }
import ../rules/news { Ride, names, rides }
import ../rules/pose { corner_point }
import ./art { PinchMark }
import ./hexagon_art { HexagonArt }

pub view Mirror() {
  live pinches = Pinch.all.filter(pinch => not rides(play.game, pinch).is_empty())

  <section class="mirror">
    <h2>"Underneath: {play.bottom_face.title}"</h2>
    <div class="glass">
      <svg
        id="underside"
        viewBox="-1.28 -1.28 2.56 2.56"
        role="img"
        aria-label="The underside, in a mirror"
      >
        <HexagonArt viewpoint={:mirror}/>
        if motion.current is none {
          for handle in handles(play.game) {
            <PinchMark
              pinch={handle.pinch}
              at={corner_point(handle.corner).times(1.12)}
              size={0.09}
            />
          }
          for pinch in @pinches {
            for ride in rides(play.game, pinch) { <Arrow ride={ride} pinch={pinch}/> }
          }
        }
      </svg>
    </div>
    <div id="forecast" class="note">
      if @pinches.is_empty() { <p>"No pinch would carry anyone just now."</p> }
      for pinch in @pinches {
        <p class="pinch-{pinch.name}">
          <span class="mark" role="img" aria-label="Pinch {pinch.name}">{pinch.mark()}</span>
          " carries {names(rides(play.game, pinch).map(ride => ride.ladybug))} across."
        </p>
      }
    </div>
  </section>
}

// It's drawn going clockwise over the top crease, and then moved to the crease that she'd cross.
view Arrow(ride: Ride, pinch: Pinch) {
  is_clockwise = ride.to == (ride.from + 1) % 6
  crease = if is_clockwise { ride.to } else { ride.from }
  shape = "M-0.17 -0.68Q0 -0.84 0.17 -0.68M0.155 -0.785L0.17 -0.68L0.065 -0.675"

  <g
    class="arrow pinch-{pinch.name}"
    data-ride={ride.ladybug.name}
    transform="rotate({60 * crease}) scale({if is_clockwise { 1 } else { -1 }} 1)"
  >
    <path class="edge" d={shape}/>
    <path d={shape}/>
  </g>
}
