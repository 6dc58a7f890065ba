// The command line, and what its options choose. The comments on its fields are the text of --help.
import cli
import ../building { Closing, Office, Plan }
import ../players { Player }
import ../solver { Capacity, default_capacity }
import ../versus { Contestant, Sides }
import ./stopping { Stop }

// Clerks Over the Top: a board game about a lift that turns clerks upside down.
pub data Options {
  building: Office?,  // a built-in floor plan (headquarters if you don't choose)
  plan: Text?,  // your own floor plan, from the ground up, such as pc/_/^
  closing: Closing?,  // stop the game after this many turns
  overtime: Bool,  // if it's level at closing time, play on until a clerk sits down
  positions: Capacity = default_capacity,  // how many positions the solver may remember
  command: Command,
} where building is none or plan is none, "choose --building or --plan, not both"

pub type Command =
  | play(moves: List<Text>, Play)    // play written moves, such as abe-up wes-down abe-off
  | versus(Versus)                   // play against the computer or another person
  | seeded(Match)                    // have the computer play both sides
  | solve(moves: List<Text>, Solve)  // say who wins after these moves, and how
  | buildings                        // list the built-in floor plans

pub data Play {
  file: cli.FileOrDash?,  // read moves from a file, before any on the command line
  out: cli.File?,         // where to save the replay (replay.svg if you don't say)
}

pub data Versus {
  seed: u64 = 0,      // the same seed answers the same moves in the same way
  pink: Contestant?,  // a person, or a computer as in match (as saved, or else person)
  cyan: Contestant?,  // the same, for the player who moves second (as saved, or else clerk)
  out: cli.File?,     // where to save the replay (replay.svg if you don't say)
  save: cli.File?,    // keep the game in this file, and resume it if the file exists
}

pub data Match {
  seed: u64,              // the same seed plays the same match
  pink: Player = :clerk,  // a boss never slips, a clerk sometimes does, and an intern always does
  cyan: Player = :clerk,  // the same, for the player who moves second
  out: cli.File?,         // where to save the replay (replay.svg if you don't say)
}

pub data Solve {
  file: cli.FileOrDash?,  // read moves from a file, before any on the command line
}

pub Options is cli.Cli {
  building as "-b --building", plan as "--plan PLAN", command as "COMMAND"
}

pub Play is cli.Cli { file as "-f --file FILE", out as "-o --out FILE" }

pub Versus is cli.Cli {
  pink as "--pink", cyan as "--cyan", out as "-o --out FILE", save as "--save FILE"
}

pub Command is cli.Cli { seeded as "match" }
pub Match is cli.Cli { pink as "--pink", cyan as "--cyan", out as "-o --out FILE" }
pub Solve is cli.Cli { file as "-f --file FILE" }

const closing_for_own_plan: Closing = 32

fn Options.office(self) -> Office { @building else Office.headquarters }
fn Options.drawing(self) -> Text { @plan else @office().drawing }

pub fn Options.chosen_plan(self) -> Plan {
  usual_closing = if @plan is none { @office().closing } else { closing_for_own_plan }
  Plan.parse(@drawing(), @closing else usual_closing, @overtime) catch e {
    fail Stop(:bad_input, "--plan: {e.message}")
  }
}

// An option that's left out agrees with any game, and a building's usual closing time doesn't
// count.
pub fn Options.agree_with(self, saved: Plan) -> Bool {
  (closing, has_overtime) = (saved.building.closing, saved.building.has_overtime)
  if @closing is some(given) and given != closing { return false }
  if @overtime and not has_overtime { return false }
  if @building is none and @plan is none { return true }
  Plan.parse(@drawing(), closing, has_overtime).is_same_game(saved) catch _ { false }
}

pub fn replay_path(out: cli.File?) -> Path {
  if out is some(file) { file.path() } else { "replay.svg" }
}

pub fn Versus.save_path(self) -> Path? { @save?.path() }

pub fn Versus.choose_sides(self, earlier: Sides) -> Sides {
  sides = Sides { pink: @pink else earlier.pink, cyan: @cyan else earlier.cyan }
  if sides.pink is :person or sides.cyan is :person { return sides }
  fail Stop(:bad_input, "--pink or --cyan has to be a person, or else use match (see --help)")
}
