import ./design { three_faces }
import ./helpers { every_design, layers }
import ./hexagon { fold }

// With three faces, the underside starts as triangles 0, 2, 3, 5, 6 and 8. The one pinch that opens
// presses 2 against 3, 5 against 6, and 8 against 0.
fn with_ruby_on(triangle: Int) -> Position {
  Position { hexagon: fold(three_faces).1, perches: [Perch { ladybug: :ruby, triangle }] }
}

fn ruby_after_pinch(triangle: Int, leaf: Leaf) -> Int {
  after = with_ruby_on(triangle).after(:pinch(:up), [leaf]) else panic("it should open")
  after.perches[0].triangle
}

const under_two = Panel { triangle: 2, side: :front }
const under_three = Panel { triangle: 3, side: :front }

test "a ladybug steps onto her leaf from either side of the crease" {
  expect ruby_after_pinch(2, Leaf { ladybug: :ruby, panel: under_three }) == 3
  expect ruby_after_pinch(3, Leaf { ladybug: :ruby, panel: under_two }) == 2
}

test "she stays if the leaf is another's, is on the far side, or isn't pressed against her" {
  expect ruby_after_pinch(2, Leaf { ladybug: :skye, panel: under_three }) == 2
  expect ruby_after_pinch(2, Leaf { ladybug: :ruby, panel: under_three.reverse() }) == 2
  expect ruby_after_pinch(0, Leaf { ladybug: :ruby, panel: under_two }) == 0
}

test "ladybugs are gathered only when all of them are on the top face" {
  expect with_ruby_on(0).is_gathered() and with_ruby_on(1).is_gathered()
  expect not with_ruby_on(2).is_gathered()
  one_hidden = with_ruby_on(0).perches + with_ruby_on(2).perches
  expect not Position { ..with_ruby_on(0), perches: one_hidden }.is_gathered()
}

// The pairs of panels that touch, in both orders, found by going down through each stack.
fn contacts(hexagon: Hexagon) -> List<(Panel, Panel)> {
  var found = List<(Panel, Panel)>()
  for pat in hexagon.pats {
    sheets = layers(pat)
    for i in 1..sheets.size {
      found.push((sheets[i - 1].reverse(), sheets[i]))
      found.push((sheets[i], sheets[i - 1].reverse()))
    }
  }

  found
}

test "she steps across just when a move newly lays her triangle on her leaf" (
  design: u8,
  start: u8,
  is_bare: List<Bool>,
  moves: List<Move>,
) {
  (strip, hexagon) = fold(every_design()[design % 64])
  var leaves = List<Leaf>()
  for i in 0..strip.triangles.size * 2 {
    panel = Panel { triangle: i / 2, side: if i % 2 == 0 { :front } else { :back } }
    leaves.push(Leaf { ladybug: if is_bare.get(i) == true { :plum } else { :ruby }, panel })
  }

  var expected = Int(start) % strip.triangles.size
  var position = Position { hexagon, perches: [Perch { ladybug: :ruby, triangle: expected }] }
  for move in moves {
    earlier = contacts(position.hexagon)
    position = position.after(move, leaves) else continue
    pressed = contacts(position.hexagon).filter(pair => not earlier.has(pair))
    if pressed.first_where(pair => pair.0.triangle == expected) is some((_, panel)) {
      if leaves.has(Leaf { ladybug: :ruby, panel }) { expected = panel.triangle }
    }

    expect position.perches == [Perch { ladybug: :ruby, triangle: expected }]
  }
}
