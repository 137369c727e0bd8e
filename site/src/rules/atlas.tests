import ./helpers { every_design, every_folding }
import ./hexagon { fold }

test "an atlas has each way that the hexagon can lie, once" {
  for design in every_design() {
    start = fold(design).1
    expect atlas_of(start, []).map(folding => folding.hexagon).size == every_folding(start).size
    expect Set.of(atlas_of(start, []).map(folding => folding.hexagon))
      == Set.of(every_folding(start))
  }
}
