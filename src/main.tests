// These tests run the real main on a simulated machine.
import server/scenarios { run_command }

fn with_tool(scene: fn()) { scenarios.run(main, autostart: false, scene) }

test "buildings lists each plan as it would be typed" with scenarios {
  with_tool(() => {
    expect run_command("buildings").stdout.lines()[0]
      == "annex         --plan 'c/ppc^/_/_^' --closing 20"
  })
}
