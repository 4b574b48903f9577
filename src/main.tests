// These tests run the real main on a simulated machine.
import server/scenarios { run_command }

fn with_tool(scene: fn()) { scenarios.run(main, autostart: false, scene) }

test "the spec's example" with scenarios {
  with_tool(() => {
    ran = run_command("", input: "paper lantern\n")
    expect ran.exit_code == 0 and ran.stderr == ""
    expect ran.stdout.lines()
      .any(line => line.contains("table manners") and line.ends_with("(exact)"))
  })
}

test "a line that isn't UTF-8 is reported, and /quit ends the conversation" with scenarios {
  with_tool(() => {
    ran = run_command("", input: concat([[u8(255)], "\n/quit\nmoon\n"]))
    expect ran.stdout == "That line isn't UTF-8, so I can't read it.\n> /quit\n"
  })
}
