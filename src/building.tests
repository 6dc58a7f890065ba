test "a drawing lists the floors from the ground up" {
  plan = Plan.parse("c/ppc^/_/_^", 20)
  expect plan.building.top == 3 and plan.building.team_size == 2 and plan.building.closing == 20
  expect plan.pink_starts == [1, 1] and plan.cyan_starts == [0, 1]

  floors: List<Floor> = [0, 1, 2, 3]
  expect floors.filter(floor => plan.building.has_desk(floor, false)) == [2, 3]
  expect floors.filter(floor => plan.building.has_desk(floor, true)) == [1, 3]
}

test "plans are the same game if only the order of a floor's symbols differs" {
  plan = Plan.parse("c/ppc^/_/_^", 20)
  expect plan.is_same_game(Plan.parse("c/^cpp/_/^_", 20))
  for drawing in ["pc/pc^/_/_^", "/ppcc^/_/_^", "c/ppc/_^/_^", "c/ppc^/_/_^/"] {
    expect not plan.is_same_game(Plan.parse(drawing, 20))
  }

  expect not plan.is_same_game(Plan.parse(plan.drawing, 21))
  expect not plan.is_same_game(Plan.parse(plan.drawing, 20, has_overtime: true))
}

test "the smallest and the largest plans are accepted" {
  expect Plan.parse("pc/_^", 1).building.top == 1
  expect Plan.parse("ppppcccc/////_^/_^/_^/_^", 96).building.has_desk(8, true)
}

test "a bad plan is refused" {
  expect Plan.parse("", 9) fails :floor_count
  expect Plan.parse("pc////////_/^", 9) fails :floor_count
  expect Plan.parse("pc/_^x", 9) fails :unknown_symbol
  expect Plan.parse("ppcc/__/^/^", 9) fails :doubled_desk
  expect Plan.parse("/_^", 9) fails :team_sizes
  expect Plan.parse("pcc/_^", 9) fails :team_sizes
  expect Plan.parse("pppppccccc/_^/_^/_^/_^/_^", 9) fails :team_sizes
  expect Plan.parse("pc/_/_", 9) fails :desk_count
  expect Plan.parse("pc^/_^", 9) fails :desk_count
  expect Plan.parse("p/c_^", 9) fails :start_at_desk
}

test "every built-in plan is valid" {
  office = each(Office.all)
  expect Plan.parse(office.drawing, office.closing).building.top >= 3
}
