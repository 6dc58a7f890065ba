// Games for tests to start from. These are made by the real code, so the model and the spectator
// mustn't use them.
import random
import ./building { Closing, Office, Plan }
import ./game { Game }
import ./history { History }
import ./notation
import ./review { Review }
import ./solver { Capacity }

pub fn opening(drawing: Str, closing: Closing, has_overtime: Bool = false) -> Game {
  Game.new(Plan.parse(drawing, closing, has_overtime))
}

pub fn annex(closing: Closing = Office.annex.closing) -> Game {
  opening(Office.annex.drawing, closing)
}

pub fn played(drawing: Str, closing: Closing, moves: Str, has_overtime: Bool = false) -> History {
  notation.play_written(opening(drawing, closing, has_overtime), moves)
}

pub fn reviewed(
  drawing: Str,
  closing: Closing,
  moves: Str,
  capacity: Capacity = 100_000,
) -> Review {
  Review.new(played(drawing, closing, moves), capacity)
}

// Plays to the end, with every move picked at random.
pub fn random_game(start: Game, edit rng: random.Rng) -> History {
  var history = History.new(start)
  while rng.choice(history.now.moves()) is some(move) { history.play(move) }
  history
}
