// The paper: a strip of triangles, each with a piece of one face on either side.
import json { Json }

pub table Face | title: Str {
  daisy        | "Daisy"
  clover       | "Clover"
  rose         | "Rose"
  bluebell     | "Bluebell"
  marigold     | "Marigold"
  violet       | "Violet"
  lotus        | "Lotus"
}

pub Face is Json

// The number that's printed on the face, counting from 1.
pub fn Face.number(self) -> Int { Int(self) + 1 }

pub type Side = front | back

pub fn Side.other(self) -> Side {
  if self == :front { :back } else { :front }
}

// One side of one triangle. Triangles are numbered along the strip, from 0.
pub data Panel { triangle: Int, side: Side }

pub fn Panel.reverse(self) -> Panel { Panel { triangle: @triangle, side: @side.other() } }

// What the workshop calls it, such as "F1" for the first triangle's front.
pub fn Panel.name(self) -> Text { "{if @side == :front { "F" } else { "B" }}{@triangle + 1}" }

// A triangle's three corners, named for what's printed in them. A crease always brings a tip onto
// one of its own kind, so wherever corners meet, flat or folded, they're all the same tip.
pub type Tip = petals | seeds | rings

pub table third_tip(one: Tip, another: Tip) -> Tip {
  :seeds or :rings  | :seeds or :rings  => :petals
  :petals or :rings | :petals or :rings => :seeds
  _                 | _                 => :rings
}

claim every one: Tip {
  every another: Tip {
    one == another or (third_tip(one, another) != one and third_tip(one, another) != another)
  }
}

// The next triangle of the strip is joined on at the edge that's opposite `loose_tip`.
pub data Triangle { front: Face, back: Face, loose_tip: Tip }

// The last triangle is glued to the first, so the strip is a loop.
pub data Strip { triangles: List<Triangle> }

pub fn Strip.face_on(self, panel: Panel) -> Face {
  claim result == match panel.side {
    :front => @triangles[panel.triangle].front
    :back => @triangles[panel.triangle].back
  }

  triangle = @triangles[panel.triangle]
  if panel.side == :front { triangle.front } else { triangle.back }
}

// The six panels that make up a face, in the order that they go round it.
pub fn Strip.panels_of(self, face: Face) -> List<Panel> {
  var panels = List<Panel>()
  for triangle, faces in @triangles {
    if faces.front == face { panels.push(Panel { triangle, side: :front }) }
    if faces.back == face { panels.push(Panel { triangle, side: :back }) }
  }

  panels
}
