// The rules as README.md gives them, and proofs that the game follows them. The definitions here
// read only a position's fields and call none of the game's code, so one slip can't change both.
import ./building { Plan }
import ./game { Clerk, Game, Move, Team, max_clerks }
import ./history { History }
import ./solver { can_force_win }

// Pink moves first, and then the players alternate.
pub spec fn whose_turn(game: Game) -> Team {
  if game.turn % 2 == 0 { :pink } else { :cyan }
}

// The number of a team's first clerk, its second, and so on.
spec fn number_of(team: Team, rank: Int) -> Int {
  if team is :pink { 2 * rank } else { 2 * rank + 1 }
}

spec fn is_seated(game: Game, team: Team, rank: Int) -> Bool {
  0 <= rank < game.building.team_size and game.roster[number_of(team, rank)].place is :desk
}

pub spec fn at_desks(game: Game, team: Team) -> Int {
  range_list(0, game.building.team_size).count(rank => is_seated(game, team, rank))
}

spec fn has_seated_all(game: Game, team: Team) -> Bool {
  every rank in 0..game.building.team_size { is_seated(game, team, rank) }
}

spec fn is_tied(game: Game) -> Bool { at_desks(game, :pink) == at_desks(game, :cyan) }

// With overtime, a level game plays on past closing time, for a day of five-minute turns at most.
spec fn plays_on(game: Game) -> Bool {
  game.building.has_overtime and is_tied(game) and game.turn < game.building.closing + 24 * 12
}

pub spec fn is_finished(game: Game) -> Bool {
  (game.turn >= game.building.closing and not plays_on(game))
    or has_seated_all(game, :pink)
    or has_seated_all(game, :cyan)
}

// On your turn, step one of your clerks into a cabin on his floor, or out of his cabin.
pub spec fn is_legal(game: Game, move: Move) -> Bool {
  is_own = any rank in 0..game.building.team_size {
    move.clerk == number_of(whose_turn(game), rank)
  }

  place = game.roster[move.clerk].place
  can_step = if move.step is :off { place is :cabin(_) } else { place is :landing }
  not is_finished(game) and is_own and can_step
}

pub proof fn clerks_start_upright_where_the_plan_says(plan: Plan) {
  spec game = Game.new(plan)
  claim game.building == plan.building and whose_turn(game) == :pink and game.turn == 0
  claim every rank in 0..plan.building.team_size {
    game.roster[number_of(:pink, rank)] == Clerk { floor: plan.pink_starts[rank], place: :landing }
      and game.roster[number_of(:cyan, rank)]
        == Clerk { floor: plan.cyan_starts[rank], place: :landing }
  }
}

pub proof fn the_seated_are_counted(game: Game, team: Team) {
  claim game.seated(team) == at_desks(game, team)
  claim (game.seated(team) >= game.building.team_size) == has_seated_all(game, team)
}

pub proof fn a_game_ends_when_the_rules_say(game: Game) {
  claim game.is_over() == is_finished(game)
  claim (game.winner() is not none) == is_finished(game)

  the_seated_are_counted(game, :pink)
  the_seated_are_counted(game, :cyan)
}

pub proof fn exactly_the_legal_moves_are_offered(game: Game, move: Move) {
  claim game.mover() == whose_turn(game)
  claim game.allows(move) == is_legal(game, move)
  claim game.moves().has(move) == is_legal(game, move)

  a_game_ends_when_the_rules_say(game)
}

// Whoever seats every clerk wins, and nobody loses with more seated than the winner.
pub proof fn the_most_seated_wins(game: Game, team: Team, other: Team) {
  require team != other

  claim if has_seated_all(game, team) { game.winner() == team }
  claim if is_finished(game) and at_desks(game, team) > at_desks(game, other) {
    game.winner() == team
  }

  the_seated_are_counted(game, team)
  the_seated_are_counted(game, other)
}

pub proof fn cyan_wins_if_nobody_sits_down(game: Game) {
  claim if is_finished(game) and at_desks(game, :pink) == 0 and at_desks(game, :cyan) == 0 {
    game.winner() == :cyan
  }

  the_seated_are_counted(game, :pink)
}

pub proof fn only_a_level_game_goes_into_overtime(game: Game, move: Move) {
  require game.turn >= game.building.closing
  claim if game.allows(move) { game.building.has_overtime and is_tied(game) }

  a_game_ends_when_the_rules_say(game)
}

// With overtime, nobody loses by the tie-break until it has lasted a whole day.
pub proof fn a_level_game_plays_on(game: Game) {
  require game.building.has_overtime, is_tied(game)
  claim (game.winner() is not none) == (game.turn == game.building.closing + 288)

  the_seated_are_counted(game, :pink)
  the_seated_are_counted(game, :cyan)
}

// It doesn't matter whose move put him there.
pub proof fn the_next_to_sit_down_wins(game: Game, move: Move, team: Team, rank: Int) {
  require game.turn >= game.building.closing, game.allows(move)
  require not is_seated(game, team, rank), is_seated(game.after(move), team, rank)

  claim game.after(move).winner() == team
  claim every another: Move { not game.after(move).allows(another) }

  next = game.after(move)
  only_a_level_game_goes_into_overtime(game, move)
  a_turn_seats_at_most_one(game, move)
  more_are_seated(game, next, team, rank)
  the_most_seated_wins(next, team, team.rival())
}

proof fn more_are_seated(game: Game, next: Game, team: Team, rank: Int) {
  require next.building == game.building
  require not is_seated(game, team, rank), is_seated(next, team, rank)
  require every other in 0..game.building.team_size {
    if is_seated(game, team, other) { is_seated(next, team, other) }
  }

  claim at_desks(next, team) > at_desks(game, team)

  the_seated_are_counted(game, team)
  the_seated_are_counted(next, team)
}

// However the players dawdle, they can't keep a game going for ever.
pub proof fn every_game_ends(history: History) {
  spec building = history.start.building
  claim history.turns.size <= building.closing + if building.has_overtime { 288 } else { 0 }

  turns_are_counted(history, history.turns.size)
}

proof fn turns_are_counted(history: History, turns: Int) {
  require 0 <= turns <= history.turns.size
  claim position(history, turns).turn == history.start.turn + turns
  claim position(history, turns).building == history.start.building
  decreases turns

  if turns > 0 { turns_are_counted(history, turns - 1) }
}

// The winner of a tie had that many seated at a time when the loser still had fewer. Nobody leaves
// a desk, so that can only be true of one of them.
pub proof fn a_tie_goes_to_whoever_got_there_first(history: History, winner: Team, loser: Team) {
  require history.now.winner() == winner and loser != winner

  spec tied_at = at_desks(history.now, winner)
  claim if at_desks(history.now, loser) == tied_at and at_desks(history.start, loser) < tied_at {
    any turn in history.turns {
      at_desks(turn.before, winner) == tied_at and at_desks(turn.before, loser) < tied_at
    }
  }

  led_first(history, history.turns.size, loser)
}

spec fn position(history: History, turns: Int) -> Game {
  if 0 <= turns < history.turns.size { history.turns[turns].before } else { history.now }
}

proof fn led_first(history: History, turns: Int, other: Team) {
  require 0 <= turns <= history.turns.size

  spec game = position(history, turns)

  require other != game.leader

  spec tied_at = at_desks(game, game.leader)
  claim if at_desks(game, other) == tied_at and at_desks(history.start, other) < tied_at {
    any turn in history.turns {
      at_desks(turn.before, game.leader) == tied_at and at_desks(turn.before, other) < tied_at
    }
  }

  decreases turns

  if turns > 0 {
    turn = history.turns[turns - 1]
    a_turn_seats_at_most_one(turn.before, turn.move)
    the_lead_changes_only_by_overtaking(turn.before, turn.move)
    if turn.before.leader == game.leader { led_first(history, turns - 1, other) }
  }
}

pub proof fn a_turn_seats_at_most_one(game: Game, move: Move) {
  require game.allows(move)

  spec pinks = at_desks(game.after(move), :pink) - at_desks(game, :pink)
  spec cyans = at_desks(game.after(move), :cyan) - at_desks(game, :cyan)
  claim pinks >= 0 and cyans >= 0 and pinks + cyans <= 1

  leaver = game.ejected_by(move) else move.clerk
  prove every i in 0..max_clerks {
    i == leaver or (game.after(move).roster[i].place is :desk) == (game.roster[i].place is :desk)
  }

  the_seated_are_counted(game, :pink)
  the_seated_are_counted(game, :cyan)
  the_seated_are_counted(game.after(move), :pink)
  the_seated_are_counted(game.after(move), :cyan)
}

proof fn the_lead_changes_only_by_overtaking(game: Game, move: Move) {
  require game.allows(move)

  spec next = game.after(move)
  claim at_desks(game, game.leader) >= at_desks(game, game.leader.rival())
  claim if at_desks(next, :pink) == at_desks(next, :cyan) { next.leader == game.leader }

  the_seated_are_counted(game, :pink)
  the_seated_are_counted(game, :cyan)
  the_seated_are_counted(next, :pink)
  the_seated_are_counted(next, :cyan)
}

// The solver's claims are about a won game, and this says what that is in the rulebook's terms.
pub proof fn a_won_game_is_won_by_these_rules(game: Game) {
  claim can_force_win(game)
    == if is_finished(game) {
      game.winner() == whose_turn(game)
    } else {
      any move: Move { is_legal(game, move) and not can_force_win(game.after(move)) }
    }

  a_game_ends_when_the_rules_say(game)
  prove every move: Move { game.moves().has(move) == is_legal(game, move) } by {
    exactly_the_legal_moves_are_offered(game, move)
  }
}
