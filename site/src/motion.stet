// The paper's movement on screen. It's only for show: the game takes each move at once, so quick
// presses are never lost, and this catches up.
import math { pi }
import ./rules/ladybugs { Move, Position }

// How far a move has got, from 0 to 1. Turning over from right to left goes from 0 to -1.
pub data Motion { from: Position, to: Position, move: Move, progress: F64 }

pub var current: Motion? = none

// Holds the paper partway through a move, or with none, lets it lie flat.
pub fn hold(motion: Motion?) {
  glide.stop()
  @current = motion
}

// Carries a motion on to this progress, and then lets the paper lie flat.
pub action glide(motion: Motion, goal: F64) {
  restart if running

  if not Window.matches_media("(prefers-reduced-motion: reduce)") {
    @current = motion
    milliseconds = whole_time(motion.move) * max((goal - motion.progress).abs(), 0.25)
    started = await Window.next_frame()
    loop {
      elapsed = (await Window.next_frame() - started) / milliseconds
      if elapsed >= 1.0 { break }
      eased = (1.0 - (pi * elapsed).cos()) / 2.0
      @current = Motion { ..motion, progress: motion.progress + (goal - motion.progress) * eased }
    }
  }

  @current = none
}

fn whole_time(move: Move) -> F64 {
  if move == :turn_over { 650.0 } else { 1250.0 }
}
