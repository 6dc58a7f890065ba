// The command line. This is the only module that reads or writes anything.
import cli
import ./building { Office }

// Clerks Over the Top: a board game about a lift that turns clerks upside down.
type Command =
  | buildings  // list the built-in floor plans

Command is cli.Cli

fn list_buildings() {
  for office in Office.all {
    Console.print("{office.name.pad_end(14)}--plan '{office.drawing}' --closing {office.closing}")
  }
}

fn main() -> u8 {
  command = cli.read<Command>("clerks") catch e { return cli.report(e) }
  match command {
    :buildings => list_buildings()
  }

  0
}
