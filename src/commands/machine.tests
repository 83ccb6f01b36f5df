// Runs the real main on a simulated machine. The other files here have each command's tests.

import server/scenarios { CommandResult, read_file_bytes, run_command, write_file }
import ../main

// Runs a test's commands on a machine that has the thermostat's image, as fw.wren.
pub fn with_tool(scene: fn()) {
  scenarios.run(main.main, autostart: false, files: [("notes.txt", "not an image\n")], () => {
    expect run_command("sample -o fw.wren") == CommandResult {}
    scene()
  })
}

// Runs them on a machine that has some other image by that name.
pub fn with_image(file: [u8], scene: fn()) {
  scenarios.run(main.main, autostart: false, () => {
    write_file("fw.wren", file)
    scene()
  })
}

// Checks all that `cut` prints, and that it leaves the image as it was.
pub fn expect_cut(file: [u8], arguments: Str, expected: Str) {
  with_image(file, () => {
    expect run_command("cut fw.wren {arguments}") == CommandResult { stdout: "{expected}\n" }
    expect read_file_bytes("fw.wren") == file
  })
}
