// Helpers for the tests that run the real main on a simulated machine.
import sim
import sim
import server/scenarios { CommandResult, main_host, main_host, read_file, read_file_bytes }
import server/scenarios { run_command, write_file }
import ./main

pub fn with_tool(files: [(Str, [u8])] = [], scene: fn()) {
  scenarios.run(main.main, autostart: false, files: files, scene)
}

pub fn run_quietly(command: Str) { expect run_command(command) == CommandResult {} }

pub fn bytes_of(name: Str) -> List<u8> { read_file_bytes(name) else panic("there's no {name}") }

// Returns the message, once it has checked that the command is refused in the same way wherever its
// output would go, and that no file is made or replaced. `printed` is the start of the list that
// decompress gives out before it comes to the fault.
pub fn refusal(command: Str, exit_code: Int = 1, printed: Str = "") -> Text {
  outcome = run_command(if command.starts_with("compress") { "{command} -o out" } else { command })
  refused = CommandResult { exit_code, stderr: outcome.stderr }
  expect outcome == CommandResult { ..refused, stdout: printed }
  if not command.starts_with("analyze") {
    write_file("kept", "as it was")
    expect run_command("{command} -o out") == refused and read_file("out") is none
    expect run_command("{command} -o kept") == refused and read_file("kept") == "as it was"
  }

  outcome.stderr.trim().trim_prefix("mailpack: ")
}

// Returns how many file operations the command takes to succeed, and leaves the disk as it was.
pub fn file_operations_of(command: Str) -> Int {
  as_it_was = main_host().edit_disk(disk => copy disk)
  earlier = sim.file_operations()
  expect run_command(command).exit_code == 0
  count = sim.file_operations() - earlier
  main_host().edit_disk(disk => { disk = copy as_it_was })
  count
}
