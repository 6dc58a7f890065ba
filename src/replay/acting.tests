import ../building { Office }
import ../players
import ../review { Review }
import ../sample_games { opening, reviewed }
import ./schedule { Schedule }

fn expect_to_see(game: Game, actors: [Acting], at: Int) {
  for i, acting in actors {
    id = ClerkId(i)
    expect acting.position.value_at(at) == layout.spot(game, id, game.roster[id])
    expect acting.angle.value_at(at).x == if game.roster[id].is_upside_down { 180 } else { 0 }
  }

  // Nobody is hidden behind anyone else.
  expect Set.of(actors.map(acting => acting.position.value_at(at))).size == actors.size
}

fn cast(start: Game, shots: [Shot]) -> List<Acting> {
  List.filled_by(start.clerk_count(), id => Acting.new(start, ClerkId(id), shots))
}

test "the tower shows the game, and the puddle shows each winning line" (
  office: Office,
  seed: u64,
) {
  start = opening(office.drawing, office.closing)
  review = Review.new(players.play_match(start, :intern, :intern, seed, 1), 500)
  timing = Schedule.new(review)
  (tower, puddle) = (cast(start, timing.tower), cast(start, timing.puddle))
  for i, turn in review.history.turns {
    for actors in [tower, puddle] {
      expect_to_see(turn.before, actors, timing.turns[i].from)
      expect_to_see(turn.after(), actors, timing.turns[i].to)
    }
  }

  expect timing.blunders.size == review.judgments.count(judgment => judgment is :oops(_))
  for blunder in timing.blunders {
    expect_to_see(blunder.turn.before, puddle, blunder.line_turns[0].from)
    for i, turn in blunder.line.turns {
      expect_to_see(turn.after(), puddle, blunder.line_turns[i].to)
      expect_to_see(blunder.turn.after(), tower, blunder.line_turns[i].to)
    }
  }

  // Each clerk is in exactly one pose at a time.
  for acting in tower + puddle {
    spans = Pose.all.flat_map(pose => acting.spans_in(pose, timing.length)).sorted_by(s => s.from)
    expect spans.map(span => span.from) + [timing.length] == [0] + spans.map(span => span.to)
  }
}

test "a squeezed rider tumbles to his desk, and cheers when his side wins" {
  review = reviewed("_^/_/pc^/pc", 20, "bob-up xan-down abe-down xan-off abe-off", capacity: 1)
  bob = Acting.new(review.history.start, 2, Schedule.new(review).tower)
  expect bob.poses.map(((_, pose)) => pose)
    == [:stand, :walk, :ride, :tumble, :ride, :tumble, :work, :cheer]
}
