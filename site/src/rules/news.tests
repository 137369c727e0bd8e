import ./helpers { every_game, game_after, played }
import ./ladybugs { every_move }
import ./puzzles { puzzles }
import ./trip { travel, ways }

test "at every move of every puzzle, the mirror and the status line name just those who cross" {
  set_time_limit(120s)
  for before in every_game(puzzles[each(0..puzzles.size)]) {
    for move in every_move {
      after = played(before, move)
      var crossers = List<Ladybug>()
      for i, perch in before.position.perches {
        if after.position.perches[i].triangle != perch.triangle { crossers.push(perch.ladybug) }
      }

      if move is :pinch(pinch) {
        expect rides(before, pinch).map(ride => ride.ladybug) == crossers
      }

      status = report(before, after)
      expect Ladybug.all.filter(ladybug => status.contains(ladybug.title)) == crossers
      expect status.contains("stepped across") == not crossers.is_empty()
      expect status.contains("turn it over")
        == (not after.is_won() and played(after, :turn_over).is_won())
    }
  }
}

test "a trip's report lists its moves, and then says what a single move's would" {
  expect trip_report(game_after(1, ""), game_after(1, "T")) == "Turn over. Clover is on top."
  expect trip_report(game_after(1, "T"), game_after(1, "TTA"))
    == "Turn over, ▲. You found Rose! Sunny stepped across. They’re all underneath, so turn it over."
}

test "a ladybug who steps across and back again is named once" {
  (before, after) = (game_after(7, "AAVV"), game_after(7, "AAVVAVVV"))
  expect after.position.perches == before.position.perches
  expect trip_report(before, after) == "▲, ▼, ▼, ▼. Clover is on top. Sunny stepped across."
}

test "after every trip in four puzzles, the status line names just those who were given a ride" {
  set_time_limit(120s)
  for before in every_game(puzzles[each(2, 3, 4, 6)]) {
    for face, way in ways(before) {
      var by_hand = copy before, after = copy before, riders = Set<Ladybug>()
      for move in way {
        if move is :pinch(pinch) {
          for ride in rides(by_hand, pinch) { riders.add(ride.ladybug) }
        }

        by_hand.play(move)
      }

      travel(edit after, face)
      status = trip_report(before, after)
      for ladybug in Ladybug.all {
        mentions = status.split_text(ladybug.title).list().size - 1
        expect mentions == if riders.has(ladybug) { 1 } else { 0 }
      }
    }
  }
}

test names {
  [:ruby, :sunny]               => "Ruby and Sunny"
  [:ruby, :sunny, :skye, :plum] => "Ruby, Sunny, Skye and Plum"
}
