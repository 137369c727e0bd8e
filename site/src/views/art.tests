import ../rules/plane { polar }

test "a panel's three tips land on its outline's, in order" {
  outline = Outline {
    tips: [Point { x: 3.0, y: 1.0 }, Point { x: -2.0, y: 4.0 }, Point { x: 0.5, y: -7.0 }],
  }

  numbers = placement(outline)
    .replace("matrix(", "")
    .replace(")", "")
    .split(' ')
    .list()
    .filter_map(word => word.to_float())
  [a, b, c, d, e, f] = numbers else panic("a matrix has six numbers")
  for i, tip in outline.tips {
    drawn = polar(reach, 120.0 * F64(i))
    landed = Point { x: a * drawn.x + c * drawn.y + e, y: b * drawn.x + d * drawn.y + f }
    expect landed.distance(tip) < 0.01
  }
}
