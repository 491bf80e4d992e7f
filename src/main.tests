// These tests run the real main on a simulated machine.
import server/scenarios { CommandResult, run_command, write_file }
import ./samples { shop_file }

fn in_shop(scene: fn()) {
  scenarios.run(main, autostart: false, files: [("shop.json", shop_file().bytes)], scene)
}

test "a shop file that's missing or wrong stops the start" with scenarios {
  in_shop(() => {
    expect run_command("--shop x")
      == CommandResult { exit_code: 2, stderr: "crownwatch: \"x\": no such file or folder\n" }

    write_file("bad.json", shop_file().replace("450", "0"))
    result = run_command("--shop bad.json")
    expect result.exit_code == 2 and result.stderr.contains("must be 1 to 10000")
  })
}
