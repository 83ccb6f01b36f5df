// These tests run the real main on a simulated machine.
import server/scenarios { CommandResult, read_file_bytes, run_command }

// Runs a test's commands on a machine that has the thermostat's image, as fw.wren.
fn with_tool(scene: fn()) {
  scenarios.run(main, autostart: false, files: [("notes.txt", "not an image\n")], () => {
    expect run_command("sample -o fw.wren") == CommandResult {}
    scene()
  })
}

test "sample writes an image" with scenarios {
  with_tool(() => {
    expect read_file_bytes("fw.wren") == sample.thermostat()
    expect run_command("sample -o made.wren --symbols 9") == CommandResult {}
    expect read_file_bytes("made.wren") == sample.synthetic(9)
    expect run_command("sample -o made.wren --symbols 0").exit_code == 2
    expect run_command("sample -o no/such.wren").exit_code == 2
  })
}
