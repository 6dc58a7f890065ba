import ./building { Closing, Office }
import ./model { any_drawing }
import ./notation
import ./sample_games { annex, opening }

test "a seed always plays the same match" (pink: Player, cyan: Player, seed: u64) {
  expect play_match(annex(closing: 14), pink, cyan, seed, 100_000)
    == play_match(annex(closing: 14), pink, cyan, seed, 100_000)
}

test "different seeds play different matches" {
  games =
    List.filled_by(10, seed => play_match(annex(closing: 14), :clerk, :clerk, u64(seed), 100_000))
  expect Set.of(games.map(history => notation.write_moves(history))).size >= 5
}

test "the boss never loses a won game" (rival: Player, seed: u64) {
  expect play_match(annex(closing: 14), :boss, rival, seed, 100_000).now.winner() == :pink
}

test "without the solver, the boss still beats an intern on hunches" {
  expect play_match(annex(closing: 14), :intern, :boss, each(1, 2, 3), 1).now.winner() == :cyan
}

// The solver reaches many positions that aren't small enough for play_match's claim.
test "on any plan and with any memory, a boss plays as the solver would wherever it can answer" (
  seed: u32,
  rival: Player,
) {
  var rng = random.new(seed)
  start = opening(any_drawing(edit rng, 6, 3), Closing(rng.between(6, 14)))
  capacity = rng.between(1, 600)
  players = if rng.chance(0.5) { [Player.boss, rival] } else { [rival, :boss] }
  for i, turn in play_match(start, players[0], players[1], u64(seed), capacity).turns {
    if players[i % 2] is not :boss { continue }
    var solver = Solver.new(capacity)
    best = solver.best_move(turn.before) catch _ { continue }
    expect best == turn.move
  }
}

test "against a person, a boss plays the first move that solve would" (seed: u32) {
  var rng = random.new(seed)
  var history = History.new(opening(any_drawing(edit rng, 6, 3), 10))
  capacity = rng.between(1, 3000)
  while rng.choice(history.now.moves()) is some(move) {
    var solver = Solver.new(capacity)
    line = solver.best_line(history.now) catch _ { History.new(history.now) }
    if line.turns.first() is some(best) {
      expect reply(:boss, history, u64(seed), capacity) == best.move
    }

    history.play(move)
  }
}

// A slip can be the best move by luck, so this counts how often that's expected too.
test "against a person, each computer slips as often as in a match, even with one seed" {
  (player, chance) = each((Player.boss, 0.0), (Player.clerk, 0.3), (Player.intern, 1.0))
  var rng = random.new(1), missed = 0.0, expected = 0.0
  for _ in 0..500 {
    var history = History.new(opening(Office.skyscraper.drawing, 7))
    for _ in 0..5 { history.play(any_move(history.now, edit rng)) }
    var solver = Solver.new(1000)
    if solver.best_move(history.now) != reply(player, history, 0, 1000) { missed += 1.0 }
    expected += chance * (1.0 - 1.0 / F64(history.now.moves().size))
  }

  expect 0.8 * expected <= missed <= 1.2 * expected
}

test "different seeds reply differently" {
  replies =
    List.filled_by(40, seed => reply(:intern, History.new(annex(closing: 14)), u64(seed), 1))
  expect Set.of(replies) == Set.of(annex(closing: 14).moves())
}
