// The pointer that's holding the paper, from its press until it lets go.
import ./motion
import ./play
import ./rules/grip { Grip, grip_at }
import ./rules/plane { Point }

var held: (Int, Grip)? = none

pub fn take_hold(pointer: Int, point: Point, slack: F64) {
  // A pointer that's pressed again was let go without the page hearing of it.
  drop_paper(pointer)
  if @held is not none { return }
  @held = grip_at(point, slack, play.game).map(grip => (pointer, grip))
}

fn grip_of(pointer: Int) -> Grip? {
  (holder, grip) = try @held
  if holder == pointer { grip } else { none }
}

pub fn drag(pointer: Int, point: Point) {
  var grip = grip_of(pointer) else return
  grip.drag_to(point)
  @held = (pointer, grip)
  if grip.has_strayed { motion.hold(play.motion_for(grip.move, grip.progress)) }
}

pub fn let_go(pointer: Int) {
  grip = grip_of(pointer) else return
  if grip.would_finish() {
    play.make(grip.move, progress: grip.progress)
  } else {
    drop_paper(pointer)
  }
}

// Lets the paper spring back, without making the move.
pub fn drop_paper(pointer: Int) {
  grip = grip_of(pointer) else return
  @held = none
  if grip.has_strayed and play.motion_for(grip.move, grip.progress) is some(moving) {
    motion.glide(moving, 0.0)
  }
}

// Ends a drag whose game has changed under it. Whatever changed the game sees to the paper.
pub fn lose_grip() { @held = none }
