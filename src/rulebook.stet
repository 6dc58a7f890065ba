// The rules as README.md gives them, and proofs that the game follows them. The definitions here
// read only a position's fields and call none of the game's code, so one slip can't change both.
import ./building { Plan }
import ./game { Clerk, Game, Move, Team, max_clerks }

// Pink moves first, and then the players alternate.
pub spec fn whose_turn(game: Game) -> Team {
  if game.turn % 2 == 0 { :pink } else { :cyan }
}

// The number of a team's first clerk, its second, and so on.
spec fn number_of(team: Team, rank: Int) -> Int {
  if team is :pink { 2 * rank } else { 2 * rank + 1 }
}

spec fn is_seated(game: Game, team: Team, rank: Int) -> Bool {
  0 <= rank < game.building.team_size and game.roster[number_of(team, rank)].place is :desk
}

pub spec fn at_desks(game: Game, team: Team) -> Int {
  range_list(0, game.building.team_size).count(rank => is_seated(game, team, rank))
}

spec fn has_seated_all(game: Game, team: Team) -> Bool {
  every rank in 0..game.building.team_size { is_seated(game, team, rank) }
}

pub spec fn is_finished(game: Game) -> Bool {
  game.turn == game.building.closing or has_seated_all(game, :pink) or has_seated_all(game, :cyan)
}

// On your turn, step one of your clerks into a cabin on his floor, or out of his cabin.
pub spec fn is_legal(game: Game, move: Move) -> Bool {
  is_own = any rank in 0..game.building.team_size {
    move.clerk == number_of(whose_turn(game), rank)
  }

  place = game.roster[move.clerk].place
  can_step = if move.step is :off { place is :cabin(_) } else { place is :landing }
  not is_finished(game) and is_own and can_step
}

pub proof fn clerks_start_upright_where_the_plan_says(plan: Plan) {
  spec game = Game.new(plan)
  claim game.building == plan.building and whose_turn(game) == :pink and game.turn == 0
  claim every rank in 0..plan.building.team_size {
    game.roster[number_of(:pink, rank)] == Clerk { floor: plan.pink_starts[rank], place: :landing }
      and game.roster[number_of(:cyan, rank)]
        == Clerk { floor: plan.cyan_starts[rank], place: :landing }
  }
}

pub proof fn the_seated_are_counted(game: Game, team: Team) {
  claim game.seated(team) == at_desks(game, team)
  claim (game.seated(team) >= game.building.team_size) == has_seated_all(game, team)
}

pub proof fn a_game_ends_when_the_rules_say(game: Game) {
  claim game.is_over() == is_finished(game)
  claim (game.winner() is not none) == is_finished(game)

  the_seated_are_counted(game, :pink)
  the_seated_are_counted(game, :cyan)
}

pub proof fn exactly_the_legal_moves_are_offered(game: Game, move: Move) {
  claim game.mover() == whose_turn(game)
  claim game.allows(move) == is_legal(game, move)
  claim game.moves().has(move) == is_legal(game, move)

  a_game_ends_when_the_rules_say(game)
}

// Whoever seats every clerk wins, and nobody loses with more seated than the winner.
pub proof fn the_most_seated_wins(game: Game, team: Team, other: Team) {
  require team != other

  claim if has_seated_all(game, team) { game.winner() == team }
  claim if is_finished(game) and at_desks(game, team) > at_desks(game, other) {
    game.winner() == team
  }

  a_game_ends_when_the_rules_say(game)
  the_seated_are_counted(game, team)
  the_seated_are_counted(game, other)
}
