// What the command's tests share. They all run the real main, on a simulated machine.
import server/scenarios { read_file }
import ../main

pub fn with_tool(scene: fn()) { scenarios.run(main.main, autostart: false, scene) }

// The moves in the save file that's named "game".
pub fn saved_moves() -> List<Text> {
  text = read_file("game") else return []
  text.lines()[2..].map(line => Text(line))
}

// The moves that a run printed.
pub fn announced(output: Str) -> List<Text> {
  output.lines().filter(line => line.get(2) == '.').map(line => Text(line[10..18].trim()))
}
