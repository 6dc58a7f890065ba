import ./building { Office, Plan }
import ./notation

fn annex() -> Game { Game.new(Plan.parse(Office.annex.drawing, 14)) }

test "a seed always plays the same match" (pink: Player, cyan: Player, seed: u64) {
  expect play_match(annex(), pink, cyan, seed, 100_000)
    == play_match(annex(), pink, cyan, seed, 100_000)
}

test "different seeds play different matches" {
  games = List.filled_by(10, seed => play_match(annex(), :clerk, :clerk, u64(seed), 100_000))
  expect Set.of(games.map(history => notation.write_moves(history))).size >= 5
}

test "the boss never loses a won game" (rival: Player, seed: u64) {
  expect play_match(annex(), :boss, rival, seed, 100_000).now.winner() == :pink
}

test "without the solver, the boss still beats an intern on hunches" {
  expect play_match(annex(), :intern, :boss, each(1, 2, 3), 1).now.winner() == :cyan
}
