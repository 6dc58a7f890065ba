import random
import ./game { Game }
import ./model { any_drawing }

test "a save reads back with its plan, as it was drawn, and its sides" (
  closing: Closing,
  has_overtime: Bool,
  sides: Sides,
  seed: u32,
) {
  var rng = random.new(seed)
  plan = Plan.parse(any_drawing(edit rng), closing, has_overtime)
  text = write(plan, sides, History.new(Game.new(plan)))
  expect read_heading(text) == :valid(plan) and read_sides(text) == sides
}
