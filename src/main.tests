// These tests run the real main on a simulated machine.
import server/scenarios { CommandResult, run_command }
import ./helpers { sample_list }

fn with_tool(scene: fn()) { scenarios.run(main, autostart: false, scene) }

test "sample prints a made-up list" with scenarios {
  with_tool(() => {
    expect run_command("sample --rows 0") == CommandResult { stdout: sample.header }
    expect run_command("sample --rows 9 --order shuffled").stdout.bytes == sample_list(9, :shuffled)
    expect run_command("sample --rows -1").exit_code == 2
  })
}
