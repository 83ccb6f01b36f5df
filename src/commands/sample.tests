import server/scenarios { CommandResult, read_file_bytes, run_command }
import ../sample
import ./machine { with_tool }

test "sample writes an image" with scenarios {
  with_tool(() => {
    expect read_file_bytes("fw.wren") == sample.thermostat()
    expect run_command("sample -o made.wren --symbols 9") == CommandResult {}
    expect read_file_bytes("made.wren") == sample.synthetic(9)
    expect run_command("sample -o made.wren --symbols 0").exit_code == 2
    expect run_command("sample -o no/such.wren").exit_code == 2
  })
}
