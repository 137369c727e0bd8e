import ./design { four_faces }
import ./helpers { every_design, every_folding }
import ./hexagon { fold }

test "the map starts with one triangle, and grows when a link that borders another is walked" {
  var chart = Chart(four_faces)
  expect chart.links().size == 3 and not chart.has_found(:rose)
  chart.visit(:rose, :daisy)
  expect chart.links().size == 3 and chart.has_found(:rose)
  chart.visit(:clover, :rose)
  expect chart.links().filter(link => not link.is_walked) == [
    Link { one: :rose, another: :bluebell, is_walked: false },
    Link { one: :bluebell, another: :clover, is_walked: false },
  ]
  expect not chart.has_found(:bluebell)
}

test "the finished map links just the faces that the paper can show together" {
  for design in every_design() {
    (strip, start) = fold(design)
    var chart = Chart(design)
    for hexagon in every_folding(start) {
      chart.visit(strip.face_on(hexagon.pats[0].top()), strip.face_on(hexagon.pats[0].bottom()))
    }

    expect chart.links().all(link => link.is_walked) and chart.links().size == chart.walked.size
    expect chart.faces().size * 3 == strip.triangles.size
  }
}
