// These tests run the real main on a simulated machine.
import server/scenarios { CommandResult, run_command }
import ./samples

fn with_tool(scene: fn()) {
  files: List<(Str, [u8])> = [("diner.menu", samples.diner_file), ("bad.menu", "\nonion".bytes)]
  scenarios.run(main, autostart: false, files: files, scene)
}

test "a menu that can't be used ends the command with 2" with scenarios {
  with_tool(() => {
    expect run_command("diner.menu") == CommandResult {}
    expect run_command("x")
      == CommandResult { exit_code: 2, stderr: "shorthand: \"x\": no such file or folder\n" }
    expect run_command("bad.menu") == CommandResult {
      exit_code: 2,
      stderr: "shorthand: bad.menu:2: expected a line such as \"on = onion\"\n",
    }
  })
}
