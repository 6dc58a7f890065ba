// A game together with the moves that led to it.
import ./game { Game, Move }

pub data Turn { before: Game, move: Move } where before.allows(move)

pub fn Turn.after(self) -> Game { @before.after(@move) }

pub type History {
  pub readonly start: Game,
  pub readonly turns: List<Turn>,
  pub readonly now: Game,
}
  // Each turn begins where the one before it ended.
  claim @start == if @turns.first() is some(first) { first.before } else { @now }
  claim every i in 0..@turns.size {
    @turns[i].after() == if i + 1 < @turns.size { @turns[i + 1].before } else { @now }
  }

pub fn History.new(start: Game) -> History { History { start, turns: [], now: start } }

pub fn History.play(edit self, move: Move) {
  proved require @now.allows(move)

  // allow(slow-guard): a Turn checks its move, which only loops over the eight clerks.
  turn = Turn { before: @now, move }
  @now = turn.after()
  @turns.push(turn)
}

// Takes back every turn but the first few.
pub fn History.rewind(edit self, turns_kept: Size) {
  require turns_kept < @turns.size
  claim @start == old @start and @turns == (old @turns)[..turns_kept]

  @now = @turns[turns_kept].before
  @turns.truncate(turns_kept)
}
