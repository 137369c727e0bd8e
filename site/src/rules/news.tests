import ./helpers { every_game, played }
import ./ladybugs { every_move }
import ./puzzles { puzzles }

test "at every move of every puzzle, the mirror and the status line name just those who cross" {
  set_time_limit(120s)
  for before in every_game(puzzles[each(0..puzzles.size)]) {
    for move in every_move {
      after = played(before, move)
      var crossers = List<Ladybug>()
      for i, perch in before.position.perches {
        if after.position.perches[i].triangle != perch.triangle { crossers.push(perch.ladybug) }
      }

      if move is :pinch(pinch) {
        expect rides(before, pinch).map(ride => ride.ladybug) == crossers
      }

      status = report(before, after)
      expect Ladybug.all.filter(ladybug => status.contains(ladybug.title)) == crossers
      expect status.contains("stepped across") == not crossers.is_empty()
      expect status.contains("turn it over")
        == (not after.is_won() and played(after, :turn_over).is_won())
    }
  }
}

test names {
  [:ruby, :sunny]               => "Ruby and Sunny"
  [:ruby, :sunny, :skye, :plum] => "Ruby, Sunny, Skye and Plum"
}
