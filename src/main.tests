// These tests run the real main on a simulated machine.
import server/scenarios { CommandResult, read_file_bytes, run_command }
import ./layout { Layout }
import ./profile { Profile }
import ./tangles

// Runs a test's commands on a machine that has the thermostat's image, as fw.wren.
fn with_tool(scene: fn()) {
  scenarios.run(main, autostart: false, files: [("notes.txt", "not an image\n")], () => {
    expect run_command("sample -o fw.wren") == CommandResult {}
    scene()
  })
}

test "sample writes an image" with scenarios {
  with_tool(() => {
    expect read_file_bytes("fw.wren") == sample.thermostat()
    expect run_command("sample -o made.wren --symbols 9") == CommandResult {}
    expect read_file_bytes("made.wren") == sample.synthetic(9)
    expect run_command("sample -o made.wren --symbols 0").exit_code == 2
    expect run_command("sample -o no/such.wren").exit_code == 2
  })
}

test "map lists the pieces of a function on each side of its table" with scenarios {
  with_tool(() => {
    lines = run_command("map fw.wren").stdout
    expect lines.starts_with("""
      offset    address          size  owner
      00000000  -                  56  metadata: header
      00000038  00000000          128  table vectors  [startup.c]
      """)
    expect lines.contains("""
      000023b7  0000237f            1  padding
      000023b8  00002380        1,200  function printf  [printf.c]
      00002868  00002830          184  table printf.cases  [printf.c]
      00002920  000028e8          438  function printf  [printf.c]
      """)
    expect lines.contains("""
      00003d58  00003d20           66  function memcpy +1 alias  [runtime.c]
      00003d9a  00003d62          300  unexplained
      00003ec6  -                 500  metadata: symbols
      """)
  })
}

test "a bad image exits with 1, and a file that can't be read with 2" with scenarios {
  with_tool(() => {
    expect run_command("map notes.txt")
      == CommandResult { exit_code: 1, stderr: "wherebytes: bad image: it isn't a Wren image\n" }
    expect run_command("map x")
      == CommandResult { exit_code: 2, stderr: "wherebytes: \"x\": no such file or folder\n" }
  })
}

test "report ranks by what would vanish, and totals the rest" with scenarios {
  expected = """
    The file has 17,134 bytes, and its flash has 16,014.
           size  of file
          9,744    56.9%  functions
            871     5.1%  constants
          5,072    29.6%  tables
             27     0.2%  padding
            300     1.8%  unexplained
          1,120     6.5%  metadata, which isn't in flash

    Items. What one retains would vanish with it.
           size     retained  of flash
            128       13,985     87.3%  table     vectors  [startup.c]
         15,559                         and 23 more

    Modules. At least what one retains would vanish with it.
           size     retained  of flash  unreachable
            214       13,985     87.3%            0  startup.c
         15,473                               1,702  and 6 more

    Unreachable: 1,702 bytes that no entry point leads to.
          1,190  function  self_test  [sensor.c]
            512  and 1 more

    Unexplained: 300 bytes that nothing accounts for.
            300  at offset 00003d9a, which is address 00003d62
    """

  with_tool(() => {
    expect run_command("report fw.wren -n 1") == CommandResult { stdout: "{expected}\n" }
    expect run_command("report fw.wren -n 0").exit_code == 2
  })
}

test "report doesn't promise screen.c the end of log.c's string" with scenarios {
  expected = """
    The file has 17,134 bytes, and its flash has 16,014.
           size  of file
          9,744    56.9%  functions
            871     5.1%  constants
          5,072    29.6%  tables
             27     0.2%  padding
            300     1.8%  unexplained
          1,120     6.5%  metadata, which isn't in flash

    Items. What one retains would vanish with it.
           size     retained  of flash
            128       13,985     87.3%  table     vectors  [startup.c]
             86       12,363     77.2%  function  reset  [startup.c]
            412       12,211     76.3%  function  main  [main.c]
             94        6,517     40.7%  function  log_status  [log.c]
          1,638        6,408     40.0%  function  printf  [printf.c]
          2,406        4,586     28.6%  function  format_float  [printf.c]
            918        4,304     26.9%  function  draw_screen  [screen.c]
            346        3,386     21.1%  function  draw_text  [screen.c]
          3,040        3,040     19.0%  table     font  [screen.c]
            270        1,294      8.1%  function  read_sensor  [sensor.c]
          1,024        1,024      6.4%  table     thermistor_curve  [sensor.c]
            634          970      6.1%  function  regulate  [main.c]
            874          874      5.5%  function  float_divide  [runtime.c]
            696          696      4.3%  table     powers_of_ten  [printf.c]
            610          610      3.8%  function  float_multiply  [runtime.c]
          2,511                         and 9 more

    Modules. At least what one retains would vanish with it.
           size     retained  of flash  unreachable
            214       13,985     87.3%            0  startup.c
          1,440       12,269     76.6%            0  main.c
            109        6,517     40.7%            0  log.c
          4,924        6,408     40.0%            0  printf.c
          4,312        4,304     26.9%            0  screen.c
          1,692        1,692     10.6%            0  runtime.c
          2,996        1,294      8.1%        1,702  sensor.c

    Unreachable: 1,702 bytes that no entry point leads to.
          1,190  function  self_test  [sensor.c]
            512  constant  test_pattern  [sensor.c]

    Unexplained: 300 bytes that nothing accounts for.
            300  at offset 00003d9a, which is address 00003d62
    """

  with_tool(() => {
    expect run_command("report fw.wren") == CommandResult { stdout: "{expected}\n" }
  })
}

test "report can rank by size" with scenarios {
  with_tool(() => {
    lines = run_command("report fw.wren --by size -n 4").stdout
    expect lines.contains("""
      retained  of flash
            3,040        3,040     19.0%  table     font  [screen.c]
            2,406        4,586     28.6%  function  format_float  [printf.c]
            1,638        6,408     40.0%  function  printf  [printf.c]
            1,190            0      0.0%  function  self_test  [sensor.c]  (unreachable)
      """)
    expect lines.contains(
      "unreachable\n      4,924        6,408     40.0%            0  printf.c\n"
    )
  })
}

test "tree shows the largest branches, and says what it leaves out" with scenarios {
  expected = """
           size     retained
                      13,985  entry points
            128       13,985  └─ vectors  [startup.c]
             86       12,363     ├─ reset  [startup.c]
            412       12,211     │  ├─ main  [main.c]
             94        6,517     │  │  ├─ log_status  [log.c]  (7 below)
            918        4,304     │  │  ├─ draw_screen  [screen.c]  (2 below)
                         978     │  │  └─ and 2 more
             66           66     │  └─ memcpy +1 alias  [runtime.c]
            270        1,294     ├─ read_sensor  [sensor.c]
          1,024        1,024     │  └─ thermistor_curve  [sensor.c]
                         200     └─ and 2 more
    """

  with_tool(() => {
    expect run_command("tree fw.wren -n 2 -d 4") == CommandResult { stdout: "{expected}\n" }
  })
}

test "an image with a damaged byte is refused or profiled" (seed: Int, position: u16, byte: u8) {
  var file = tangles.tangle(seed)
  file[Int(position) % file.size] = byte
  reader = tangles.open(file) catch image.Damaged(_) { return }
  profile = (Profile.read(reader, reader.modules(), Layout.read(reader))) catch image.Damaged(_) {
    return
  }

  Listing.read(reader).write(_ => {})
  Report.read(reader, 3, :retained).write(_ => {})
  Drawing.read(reader, 3, 9).write(_ => {})
  items = List.filled_by(profile.untangled.items.size, number => profile.item(number))
  expect profile.retained[profile.root()] + items.sum(row => row.unreachable)
    == items.sum(row => row.size)
}
