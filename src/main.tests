// These tests run the real main on a simulated machine.
import server/scenarios { CommandResult, read_file_bytes, run_command }

// Runs a test's commands on a machine that has the thermostat's image, as fw.wren.
fn with_tool(scene: fn()) {
  scenarios.run(main, autostart: false, files: [("notes.txt", "not an image\n")], () => {
    expect run_command("sample -o fw.wren") == CommandResult {}
    scene()
  })
}

test "sample writes an image" with scenarios {
  with_tool(() => {
    expect read_file_bytes("fw.wren") == sample.thermostat()
    expect run_command("sample -o made.wren --symbols 9") == CommandResult {}
    expect read_file_bytes("made.wren") == sample.synthetic(9)
    expect run_command("sample -o made.wren --symbols 0").exit_code == 2
    expect run_command("sample -o no/such.wren").exit_code == 2
  })
}

test "map lists the pieces of a function on each side of its table" with scenarios {
  with_tool(() => {
    lines = run_command("map fw.wren").stdout
    expect lines.starts_with("""
      offset    address          size  owner
      00000000  -                  56  metadata: header
      00000038  00000000          128  table vectors  [startup.c]
      """)
    expect lines.contains("""
      000023b7  0000237f            1  padding
      000023b8  00002380        1,200  function printf  [printf.c]
      00002868  00002830          184  table printf.cases  [printf.c]
      00002920  000028e8          438  function printf  [printf.c]
      """)
    expect lines.contains("""
      00003d58  00003d20           66  function memcpy +1 alias  [runtime.c]
      00003d9a  00003d62          300  unexplained
      00003ec6  -                 500  metadata: symbols
      """)
  })
}

test "a bad image exits with 1, and a file that can't be read with 2" with scenarios {
  with_tool(() => {
    expect run_command("map notes.txt")
      == CommandResult { exit_code: 1, stderr: "wherebytes: bad image: it isn't a Wren image\n" }
    expect run_command("map x")
      == CommandResult { exit_code: 2, stderr: "wherebytes: \"x\": no such file or folder\n" }
  })
}
