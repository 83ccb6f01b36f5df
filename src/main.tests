// These tests run the real main on a simulated machine.
import server/scenarios { CommandResult, read_file_bytes, run_command, write_file }
import ./handmade { image_of }
import ./layout { Layout }
import ./linker { Definition, Linker }
import ./profile { Profile }
import ./tangles

// Runs a test's commands on a machine that has the thermostat's image, as fw.wren.
fn with_tool(scene: fn()) {
  scenarios.run(main, autostart: false, files: [("notes.txt", "not an image\n")], () => {
    expect run_command("sample -o fw.wren") == CommandResult {}
    scene()
  })
}

test "sample writes an image" with scenarios {
  with_tool(() => {
    expect read_file_bytes("fw.wren") == sample.thermostat()
    expect run_command("sample -o made.wren --symbols 9") == CommandResult {}
    expect read_file_bytes("made.wren") == sample.synthetic(9)
    expect run_command("sample -o made.wren --symbols 0").exit_code == 2
    expect run_command("sample -o no/such.wren").exit_code == 2
  })
}

test "map lists the pieces of a function on each side of its table" with scenarios {
  with_tool(() => {
    lines = run_command("map fw.wren").stdout
    expect lines.starts_with("""
      offset    address          size  owner
      00000000  -                  56  metadata: header
      00000038  00000000          128  table vectors  [startup.c]
      """)
    expect lines.contains("""
      000023b7  0000237f            1  padding
      000023b8  00002380        1,200  function printf  [printf.c]
      00002868  00002830          184  table printf.cases  [printf.c]
      00002920  000028e8          438  function printf  [printf.c]
      """)
    expect lines.contains("""
      00003d58  00003d20           66  function memcpy +1 alias  [runtime.c]
      00003d9a  00003d62          300  unexplained
      00003ec6  -                 500  metadata: symbols
      """)
  })
}

test "a bad image exits with 1, and a file that can't be read with 2" with scenarios {
  with_tool(() => {
    expect run_command("map notes.txt")
      == CommandResult { exit_code: 1, stderr: "wherebytes: bad image: it isn't a Wren image\n" }
    expect run_command("map x")
      == CommandResult { exit_code: 2, stderr: "wherebytes: \"x\": no such file or folder\n" }
  })
}

test "report ranks by what would vanish, and totals the rest" with scenarios {
  expected = """
    The file has 17,134 bytes, and its flash has 16,014.
           size  of file
          9,744    56.9%  functions
            871     5.1%  constants
          5,072    29.6%  tables
             27     0.2%  padding
            300     1.8%  unexplained
          1,120     6.5%  metadata, which isn't in flash

    Items. What one retains would vanish with it.
           size     retained  of flash
            128       13,985     87.3%  table     vectors  [startup.c]
         15,559                         and 23 more

    Modules. At least what one retains would vanish with it.
           size     retained  of flash  unreachable
            214       13,985     87.3%            0  startup.c
         15,473                               1,702  and 6 more

    Unreachable: 1,702 bytes that no entry point leads to.
          1,190  function  self_test  [sensor.c]
            512  and 1 more

    Unexplained: 300 bytes that nothing accounts for.
            300  at offset 00003d9a, which is address 00003d62
    """

  with_tool(() => {
    expect run_command("report fw.wren -n 1") == CommandResult { stdout: "{expected}\n" }
    expect run_command("report fw.wren -n 0").exit_code == 2
  })
}

test "report doesn't promise screen.c the end of log.c's string" with scenarios {
  expected = """
    The file has 17,134 bytes, and its flash has 16,014.
           size  of file
          9,744    56.9%  functions
            871     5.1%  constants
          5,072    29.6%  tables
             27     0.2%  padding
            300     1.8%  unexplained
          1,120     6.5%  metadata, which isn't in flash

    Items. What one retains would vanish with it.
           size     retained  of flash
            128       13,985     87.3%  table     vectors  [startup.c]
             86       12,363     77.2%  function  reset  [startup.c]
            412       12,211     76.3%  function  main  [main.c]
             94        6,517     40.7%  function  log_status  [log.c]
          1,638        6,408     40.0%  function  printf  [printf.c]
          2,406        4,586     28.6%  function  format_float  [printf.c]
            918        4,304     26.9%  function  draw_screen  [screen.c]
            346        3,386     21.1%  function  draw_text  [screen.c]
          3,040        3,040     19.0%  table     font  [screen.c]
            270        1,294      8.1%  function  read_sensor  [sensor.c]
          1,024        1,024      6.4%  table     thermistor_curve  [sensor.c]
            634          970      6.1%  function  regulate  [main.c]
            874          874      5.5%  function  float_divide  [runtime.c]
            696          696      4.3%  table     powers_of_ten  [printf.c]
            610          610      3.8%  function  float_multiply  [runtime.c]
          2,511                         and 9 more

    Modules. At least what one retains would vanish with it.
           size     retained  of flash  unreachable
            214       13,985     87.3%            0  startup.c
          1,440       12,269     76.6%            0  main.c
            109        6,517     40.7%            0  log.c
          4,924        6,408     40.0%            0  printf.c
          4,312        4,304     26.9%            0  screen.c
          1,692        1,692     10.6%            0  runtime.c
          2,996        1,294      8.1%        1,702  sensor.c

    Unreachable: 1,702 bytes that no entry point leads to.
          1,190  function  self_test  [sensor.c]
            512  constant  test_pattern  [sensor.c]

    Unexplained: 300 bytes that nothing accounts for.
            300  at offset 00003d9a, which is address 00003d62
    """

  with_tool(() => {
    expect run_command("report fw.wren") == CommandResult { stdout: "{expected}\n" }
  })
}

test "report can rank by size" with scenarios {
  with_tool(() => {
    lines = run_command("report fw.wren --by size -n 4").stdout
    expect lines.contains("""
      retained  of flash
            3,040        3,040     19.0%  table     font  [screen.c]
            2,406        4,586     28.6%  function  format_float  [printf.c]
            1,638        6,408     40.0%  function  printf  [printf.c]
            1,190            0      0.0%  function  self_test  [sensor.c]  (unreachable)
      """)
    expect lines.contains(
      "unreachable\n      4,924        6,408     40.0%            0  printf.c\n"
    )
  })
}

test "tree shows the largest branches, and says what it leaves out" with scenarios {
  expected = """
           size     retained
                      13,985  entry points
            128       13,985  └─ vectors  [startup.c]
             86       12,363     ├─ reset  [startup.c]
            412       12,211     │  ├─ main  [main.c]
             94        6,517     │  │  ├─ log_status  [log.c]  (7 below)
            918        4,304     │  │  ├─ draw_screen  [screen.c]  (2 below)
                         978     │  │  └─ and 2 more
             66           66     │  └─ memcpy +1 alias  [runtime.c]
            270        1,294     ├─ read_sensor  [sensor.c]
          1,024        1,024     │  └─ thermistor_curve  [sensor.c]
                         200     └─ and 2 more
    """

  with_tool(() => {
    expect run_command("tree fw.wren -n 2 -d 4") == CommandResult { stdout: "{expected}\n" }
  })
}

test "an image with a damaged byte is refused or profiled" (seed: Int, position: u16, byte: u8) {
  var file = tangles.tangle(seed)
  file[Int(position) % file.size] = byte
  reader = tangles.open(file) catch image.Damaged(_) { return }
  profile = (Profile.read(reader, reader.modules(), Layout.read(reader))) catch image.Damaged(_) {
    return
  }

  Listing.read(reader).write(_ => {})
  Report.read(reader, 3, :retained).write(_ => {})
  Drawing.read(reader, 3, 9).write(_ => {})
  items = List.filled_by(profile.untangled.items.size, number => profile.item(number))
  expect profile.retained[profile.root()] + items.sum(row => row.unreachable)
    == items.sum(row => row.size)
}

fn expect_cut(file: [u8], arguments: Str, expected: Str) {
  scenarios.run(main, autostart: false, () => {
    write_file("fw.wren", file)
    expect run_command("cut fw.wren {arguments}") == CommandResult { stdout: "{expected}\n" }
    expect read_file_bytes("fw.wren") == file
  })
}

test "cut frees what two functions keep between them" with scenarios {
  file = image_of(
    120,
    [
      ("main.c", :function, "main", 0, 20),
      ("log.c", :function, "log_info", 20, 8),
      ("log.c", :function, "log_error", 28, 8),
      ("main.c", :function, "printf", 36, 60),
      ("log.c", :function, "log_trace", 96, 14),
    ],
    [(2, 1), (6, 2), (10, 2), (22, 3), (30, 3), (98, 3)],
    [0],
  )

  expected = """
    Cutting 3 symbols frees 76 bytes, plus 14 unreachable already.
           size  of flash
             76     63.3%  freed
             20     16.7%  still needed
             14     11.7%  unreachable already
              0      0.0%  padding
             10      8.3%  unexplained

    Freed: 76 bytes.
             60  function  printf  [main.c]
              8  function  log_info  [log.c]
              8  function  log_error  [log.c]

    Cut, and unreachable already: 14 bytes.
             14  function  log_trace  [log.c]

    To remove: 3 references.
              2  main  [main.c] -> log_error  [log.c]
              1  main  [main.c] -> log_info  [log.c]
    """

  expect_cut(file, "log_info -m log.c", expected)
}

// Two modules' functions are folded into one, and so are the ends of their strings.
fn folded() -> List<u8> {
  image_of(
    100,
    [
      ("main.c", :function, "main", 0, 10),
      ("a.c", :function, "f", 10, 20),
      ("b.c", :function, "g", 10, 20),
      ("b.c", :table, "table", 30, 40),
      ("a.c", :constant, "warning", 70, 30),
      ("b.c", :constant, "tail", 88, 12),
    ],
    [(2, 2), (4, 4), (6, 5), (12, 3)],
    [0],
  )
}

test "cut keeps an item whose alias is left, and the tail of a string" with scenarios {
  expected = """
    Cutting 2 symbols frees 18 bytes.
           size  of flash
             18     18.0%  freed
             82     82.0%  still needed
              0      0.0%  unreachable already
              0      0.0%  padding
              0      0.0%  unexplained

    Freed: 18 bytes.
             18  constant  warning  [a.c]

    Cut, but still needed: 20 bytes.
             20  function  f +1 alias  [a.c]

    Kept by: 1 symbol.
             20  g  [b.c]

    To remove: 1 reference.
              1  main  [main.c] -> warning  [a.c]
    """

  expect_cut(folded(), "f warning", expected)
}

test "cut drops a reference to a picked alias, though its item is left" with scenarios {
  expected = """
    Cutting 3 symbols frees 60 bytes.
           size  of flash
             60     60.0%  freed
             40     40.0%  still needed
              0      0.0%  unreachable already
              0      0.0%  padding
              0      0.0%  unexplained

    Freed: 60 bytes.
             40  table     table  [b.c]
             20  function  f +1 alias  [a.c]

    Cut, but still needed: 12 bytes.
             12  constant  tail  [b.c]

    Kept by: 1 symbol.
             12  warning  [a.c]

    To remove: 2 references.
              1  main  [main.c] -> g  [b.c]
              1  main  [main.c] -> tail  [b.c]
    """

  expect_cut(folded(), "-m b.c", expected)
}

test "cut names a maker by its remaining symbols, and its bytes as they're named today"
    with scenarios {
  expected = """
    Cutting 2 symbols frees 40 bytes.
           size  of flash
             40     40.0%  freed
             60     60.0%  still needed
              0      0.0%  unreachable already
              0      0.0%  padding
              0      0.0%  unexplained

    Freed: 40 bytes.
             40  table     table  [b.c]

    Cut, but still needed: 20 bytes.
             20  function  f +1 alias  [a.c]

    Kept by: 1 symbol.
             20  g  [b.c]

    To remove: 1 reference.
              1  g  [b.c] -> table  [b.c]
    """

  expect_cut(folded(), "f table", expected)
}

test "cut passes a reference to the outer item, and drops one to a gone item's label"
    with scenarios {
  file = image_of(
    90,
    [
      ("main.c", :function, "main", 0, 10),
      ("a.c", :function, "outer", 10, 30),
      ("a.c", :function, "inner", 30, 10),
      ("a.c", :function, "helper", 40, 16),
      ("a.c", :table, "curve", 56, 24),
      ("main.c", :table, "curve_mid", 60, 0),
    ],
    [(2, 1), (4, 2), (6, 5), (32, 3), (84, 4)],
    [0],
  )

  expected = """
    Cutting 2 symbols frees 24 bytes.
           size  of flash
             24     26.7%  freed
             56     62.2%  still needed
              0      0.0%  unreachable already
              0      0.0%  padding
             10     11.1%  unexplained

    Freed: 24 bytes.
             24  table     curve  [a.c]

    Cut, but still needed: 10 bytes.
             10  function  inner  [a.c]

    Kept by: 1 symbol.
             10  outer  [a.c]

    To remove: 3 references.
              1  main  [main.c] -> inner  [a.c]
              1  main  [main.c] -> curve_mid  [main.c]
              1  address 00000054 -> curve  [a.c]
    """

  expect_cut(file, "inner curve", expected)
}

fn three_inits() -> List<u8> {
  image_of(
    100,
    [
      ("main.c", :function, "main", 0, 10),
      ("adc.c", :function, "init", 10, 20),
      ("usb.c", :function, "init", 30, 20),
      ("spi.c", :function, "init", 50, 20),
      ("usb.c", :function, "usb_irq", 70, 30),
    ],
    [(2, 1), (4, 2), (6, 3)],
    [0, 4],
  )
}

test "cut takes a name with its module's, and totals the rest of each list" with scenarios {
  expected = """
    Cutting 3 symbols frees 70 bytes.
           size  of flash
             70     70.0%  freed
             30     30.0%  still needed
              0      0.0%  unreachable already
              0      0.0%  padding
              0      0.0%  unexplained

    Freed: 70 bytes.
             30  function  usb_irq  [usb.c]
             20  function  init  [adc.c]
             20  and 1 more

    To remove: 3 references.
              1  entry point -> usb_irq  [usb.c]
              1  main  [main.c] -> init  [adc.c]
              1  and 1 more
    """

  expect_cut(three_inits(), "adc.c:init --module usb.c -n 2", expected)
}

test "cut takes several names and modules of the sample" with scenarios {
  expected = """
    Cutting 9 symbols frees 10,829 bytes, plus 1,190 unreachable already.
           size  of flash
         10,829     67.6%  freed
          3,156     19.7%  still needed
          1,702     10.6%  unreachable already
             27      0.2%  padding
            300      1.9%  unexplained

    Freed: 10,829 bytes.
          3,040  table     font  [screen.c]
          2,406  function  format_float  [printf.c]
          1,638  function  printf  [printf.c]
            918  function  draw_screen  [screen.c]
          2,827  and 8 more

    Cut, and unreachable already: 1,190 bytes.
          1,190  function  self_test  [sensor.c]

    Cut, but still needed: 66 bytes.
             66  function  memcpy +1 alias  [runtime.c]

    Kept by: 1 symbol.
             66  copy_bytes  [runtime.c]

    To remove: 2 references.
              1  main  [main.c] -> draw_screen  [screen.c]
              1  main  [main.c] -> log_status  [log.c]
    """

  expect_cut(
    sample.thermostat(),
    "format_float memcpy self_test -m screen.c -m log.c -n 4",
    expected,
  )
}

test "cut doesn't pass a label on to a shorter item at its address" with scenarios {
  file = image_of(
    20,
    [
      ("main.c", :function, "main", 0, 10),
      ("a.c", :function, "outer", 10, 10),
      ("b.c", :function, "inner", 10, 5),
      ("b.c", :function, "start", 10, 0),
    ],
    [(2, 3)],
    [0],
  )

  expected = """
    Cutting 1 symbol frees 10 bytes.
           size  of flash
             10     50.0%  freed
             10     50.0%  still needed
              0      0.0%  unreachable already
              0      0.0%  padding
              0      0.0%  unexplained

    Freed: 10 bytes.
              5  function  outer  [a.c]
              5  function  inner  [b.c]

    To remove: 1 reference.
              1  main  [main.c] -> start  [b.c]
    """

  expect_cut(file, "-m a.c", expected)
}

test "cut says what matches nothing, or that nothing was given" with scenarios {
  with_tool(() => {
    write_file("fw.wren", three_inits())
    expect run_command("cut fw.wren init usb_isr")
      == CommandResult { exit_code: 2, stderr: "wherebytes: no symbol is named usb_isr\n" }
    expect run_command("cut fw.wren -m init usb.c -m init") == CommandResult {
      exit_code: 2,
      stderr: "wherebytes: no symbol is named usb.c\nwherebytes: no module is named init\n",
    }

    expect run_command("cut fw.wren -m 'src\\a\u{1b}.c'").stderr
      == "wherebytes: no module is named src\\a\u{fffd}.c\n"
    expect run_command("cut fw.wren") == CommandResult {
      exit_code: 2,
      stderr: "wherebytes: cut needs a NAME or a --module (see --help)\n",
    }
  })
}

test "cut's other failures are as in report" with scenarios {
  with_tool(() => {
    expect run_command("cut notes.txt main") == run_command("report notes.txt")
    expect run_command("cut x main") == run_command("report x")
    expect run_command("cut fw.wren main -n 0").exit_code == 2
  })
}

// A program whose modules are in folders.
fn keyboard() -> List<u8> {
  image_of(
    120,
    [
      ("main.c", :function, "main", 0, 10),
      ("lib/usb/core.c", :function, "usb_poll", 10, 20),
      ("drivers/temp.c", :function, "temp_read", 30, 8),
      ("lib/crc.c", :function, "crc16", 38, 6),
      ("lib/usb/keys.c", :function, "keys_send", 44, 12),
      ("drivers/uart.c", :function, "uart_put", 56, 10),
      ("runtime.c", :function, "divide", 66, 14),
      ("runtime.c", :function, "delay", 80, 4),
      ("lib/usb/class/dfu.c", :function, "dfu_start", 84, 16),
      ("lib/crc.c", :table, "crc_table", 100, 8),
      ("libc.c", :function, "strlen", 108, 12),
    ],
    [(0, 1), (0, 2), (0, 3), (0, 4), (0, 5), (0, 10), (30, 6), (30, 7), (56, 7), (38, 9)],
    [0],
  )
}

test "cut takes a folder" with scenarios {
  expected = """
    Cutting 2 symbols frees 36 bytes.
           size  of flash
             36     30.0%  freed
             68     56.7%  still needed
             16     13.3%  unreachable already
              0      0.0%  padding
              0      0.0%  unexplained

    Freed: 36 bytes.
             14  function  divide  [runtime.c]
             10  function  uart_put  [drivers/uart.c]
              8  function  temp_read  [drivers/temp.c]
              4  function  delay  [runtime.c]

    To remove: 2 references.
              1  main  [main.c] -> temp_read  [drivers/temp.c]
              1  main  [main.c] -> uart_put  [drivers/uart.c]
    """

  expect_cut(keyboard(), "-m drivers/", expected)
}

test "cut counts a symbol once, however many folders and modules pick it" with scenarios {
  expected = """
    Cutting 5 symbols frees 46 bytes, plus 16 unreachable already.
           size  of flash
             46     38.3%  freed
             58     48.3%  still needed
             16     13.3%  unreachable already
              0      0.0%  padding
              0      0.0%  unexplained

    Freed: 46 bytes.
             20  function  usb_poll  [lib/usb/core.c]
             12  function  keys_send  [lib/usb/keys.c]
              8  table     crc_table  [lib/crc.c]
              6  function  crc16  [lib/crc.c]

    Cut, and unreachable already: 16 bytes.
             16  function  dfu_start  [lib/usb/class/dfu.c]

    To remove: 3 references.
              1  main  [main.c] -> usb_poll  [lib/usb/core.c]
              1  main  [main.c] -> crc16  [lib/crc.c]
              1  main  [main.c] -> keys_send  [lib/usb/keys.c]
    """

  expect_cut(keyboard(), "-m lib/usb/ -m lib/ -m lib/crc.c", expected)
}

test "cut refuses a folder that no module's name begins with" with scenarios {
  with_tool(() => {
    write_file("fw.wren", keyboard())
    expect run_command("cut fw.wren -m lib/ -m usb/")
      == CommandResult { exit_code: 2, stderr: "wherebytes: no module is named usb/\n" }
  })
}

// Checks the modules' ranking, and that the rest of the report is as it is without --folders.
fn expect_folders(file: [u8], depth: Int, options: Str, expected: Str) {
  scenarios.run(main, autostart: false, () => {
    write_file("fw.wren", file)
    usual = run_command("report fw.wren {options}").stdout
    sections = usual.trim_end().split_text("\n\n").map(section => {
      if section.starts_with("Modules") { expected } else { section }
    })

    expect usual.contains("\n\nModules")
    expect run_command("report fw.wren --folders {depth} {options}")
      == CommandResult { stdout: "{sections.join("\n\n")}\n" }
  })
}

test "report totals the modules by their first folders" with scenarios {
  expected = """
    Modules. At least what one retains would vanish with it.
           size     retained  of flash  unreachable
             10          104     86.7%            0  main.c
             62           46     38.3%           16  lib/  (4 modules)
             18           32     26.7%            0  drivers/  (2 modules)
             18           18     15.0%            0  runtime.c
             12           12     10.0%            0  libc.c
    """

  expect_folders(keyboard(), 1, "", expected)
}

test "a module with too few slashes keeps its own row" with scenarios {
  expected = """
    Modules. At least what one retains would vanish with it.
           size     retained  of flash  unreachable
             10          104     86.7%            0  main.c
             48           32     26.7%           16  lib/usb/  (3 modules)
              8           22     18.3%            0  drivers/temp.c
             18           18     15.0%            0  runtime.c
             14           14     11.7%            0  lib/crc.c
             12           12     10.0%            0  libc.c
             10           10      8.3%            0  drivers/uart.c
    """

  expect_folders(keyboard(), 2, "", expected)
}

test "folders are ranked with the other modules, and the rest counts rows" with scenarios {
  expected = """
    Modules. At least what one retains would vanish with it.
           size     retained  of flash  unreachable
             48           32     26.7%           16  lib/usb/  (3 modules)
             18           18     15.0%            0  runtime.c
             54                                   0  and 5 more
    """

  expect_folders(keyboard(), 2, "--by size -n 2", expected)
}

test "a folder's name isn't tidied, and it ties as its first module would" with scenarios {
  var linker = Linker.new()
  for name in [
    "main.c", "net/tcp.c", "./net/udp.c", "/sdk/boot.c", "net\\ip.c", "util.c", "net/arp.c",
    "util.c", "docs/empty.c", "net//dns.c",
  ] {
    _ = linker.add_module(name)
  }

  start = linker.place(Definition { name: "main" }, 8)
  linker.add_entry_point(start)
  called: [(Str, u32, Size)] = [
    ("arp_ask", 6, 4),
    ("udp_send", 2, 12),
    ("boot", 3, 12),
    ("ip_route", 4, 6),
    ("min", 5, 2),
    ("tcp_open", 1, 6),
    ("max", 7, 2),
    ("dns_find", 9, 2),
  ]
  for (name, module, size) in called {
    linker.refer(start, linker.place(Definition { name, module }, size))
  }

  expected = """
    Modules. At least what one retains would vanish with it.
           size     retained  of flash  unreachable
              8           54    100.0%            0  main.c
             12           12     22.2%            0  net/  (3 modules)
             12           12     22.2%            0  ./  (1 module)
             12           12     22.2%            0  /  (1 module)
              6            6     11.1%            0  net\\ip.c
              2            2      3.7%            0  util.c
              2            2      3.7%            0  util.c
              0            0      0.0%            0  docs/  (1 module)
    """

  expect_folders(linker.finish(), 1, "", expected)
}

test "--folders takes a number that's at least 1" with scenarios {
  with_tool(() => {
    for depth in ["0", "-1", "1.5", "lib/", ""] {
      refused = run_command("report fw.wren --folders {depth}")
      expect refused.exit_code == 2
        and refused.stdout == ""
        and refused.stderr.contains("--folders")
    }

    expect run_command("report fw.wren --folders {Int.max_value()}")
      == run_command("report fw.wren")
  })
}

test "cut counts the sample's dead code" with scenarios {
  expected = """
    Cutting 1 symbol frees 0 bytes, plus 1,190 unreachable already.
           size  of flash
              0      0.0%  freed
         13,985     87.3%  still needed
          1,702     10.6%  unreachable already
             27      0.2%  padding
            300      1.9%  unexplained

    Cut, and unreachable already: 1,190 bytes.
          1,190  function  self_test  [sensor.c]
    """

  expect_cut(sample.thermostat(), "self_test", expected)
}

test "cut counts no dead byte that another symbol covers, even a dead one" with scenarios {
  file = image_of(
    120,
    [
      ("main.c", :function, "main", 0, 10),
      ("test.c", :function, "self_test", 10, 40),
      ("demo.c", :constant, "pattern", 50, 12),
      ("test.c", :constant, "old_menu", 62, 20),
      ("main.c", :constant, "ok", 77, 5),
      ("test.c", :function, "stub", 82, 8),
      ("demo.c", :function, "idle", 82, 8),
      ("demo.c", :function, "demo", 90, 24),
      ("test.c", :table, "grid", 100, 6),
      ("test.c", :function, "probe", 114, 6),
    ],
    [(1, 4), (2, 9), (12, 2)],
    [0],
  )

  expected = """
    Cutting 5 symbols frees 6 bytes, plus 55 unreachable already.
           size  of flash
              6      5.0%  freed
             15     12.5%  still needed
             99     82.5%  unreachable already
              0      0.0%  padding
              0      0.0%  unexplained

    Freed: 6 bytes.
              6  function  probe  [test.c]

    Cut, and unreachable already: 55 bytes.
             40  function  self_test  [test.c]
             15  constant  old_menu  [test.c]

    To remove: 1 reference.
              1  main  [main.c] -> probe  [test.c]
    """

  expect_cut(file, "-m test.c", expected)
}

// `f_tail` is the end of `f`, and `head` is the start of `table`. `old_menu` is dead.
fn second_entry() -> List<u8> {
  image_of(
    120,
    [
      ("main.c", :function, "main", 0, 10),
      ("f.c", :function, "f", 10, 20),
      ("f.c", :function, "f_tail", 20, 10),
      ("f.c", :function, "big", 30, 60),
      ("main.c", :constant, "old_menu", 90, 20),
      ("main.c", :constant, "ok", 105, 5),
      ("main.c", :constant, "old", 90, 3),
      ("f.c", :table, "table", 110, 10),
      ("f.c", :table, "head", 110, 4),
    ],
    [(1, 1), (2, 2), (25, 3), (3, 5), (4, 7)],
    [0],
  )
}

test "report marks an item that a reachable one overlaps from outside" with scenarios {
  expected = """
    Items. What one retains would vanish with it.
           size     retained  of flash
             10          105     87.5%  function  main  [main.c]
             10           70     58.3%  function  f_tail  [f.c]  (overlapped)
             60           60     50.0%  function  big  [f.c]
             10           10      8.3%  function  f  [f.c]
              6           10      8.3%  table     table  [f.c]
              5            5      4.2%  constant  ok  [main.c]
              4            4      3.3%  table     head  [f.c]  (overlapped)
             12            0      0.0%  constant  old_menu  [main.c]  (unreachable)
              3            0      0.0%  constant  old  [main.c]  (unreachable)

    Modules. At least what one retains would vanish with it.
           size     retained  of flash  unreachable
             30          105     87.5%           15  main.c
             90           90     75.0%            0  f.c

    Unreachable: 15 bytes that no entry point leads to.
             12  constant  old_menu  [main.c]
              3  constant  old  [main.c]
    """

  with_tool(() => {
    write_file("fw.wren", second_entry())
    expect run_command("report fw.wren").stdout.cut_text("\n\n").1 == "{expected}\n"
  })
}

test "tree marks it too, before the count of what's below" with scenarios {
  expected = """
           size     retained
                         105  entry points
             10          105  └─ main  [main.c]
             10           70     ├─ f_tail  [f.c]  (overlapped)  (1 below)
             10           10     ├─ f  [f.c]
              6           10     ├─ table  [f.c]  (1 below)
              5            5     └─ ok  [main.c]
    """

  with_tool(() => {
    write_file("fw.wren", second_entry())
    expect run_command("tree fw.wren -d 2") == CommandResult { stdout: "{expected}\n" }
  })
}

test "cut names the function that keeps a second entry point" with scenarios {
  expected = """
    Cutting 1 symbol frees 0 bytes.
           size  of flash
              0      0.0%  freed
            105     87.5%  still needed
             15     12.5%  unreachable already
              0      0.0%  padding
              0      0.0%  unexplained

    Cut, but still needed: 10 bytes.
             10  function  f_tail  [f.c]

    Kept by: 1 symbol.
             10  f  [f.c]

    To remove: 1 reference.
              1  main  [main.c] -> f_tail  [f.c]
    """

  expect_cut(second_entry(), "f_tail", expected)
}

test "cut names each alias that keeps an item, but no label or dead symbol" with scenarios {
  file = image_of(
    100,
    [
      ("main.c", :function, "main", 0, 10),
      ("test.c", :function, "self_test", 10, 50),
      ("main.c", :constant, "low_battery", 66, 16),
      ("test.c", :constant, "warning", 70, 12),
      ("crc.c", :function, "crc", 10, 50),
      ("crc.c", :function, "hash", 10, 50),
      ("crc.c", :function, "crc_start", 10, 0),
      ("crc.c", :constant, "unused", 60, 40),
    ],
    [(1, 4), (2, 2)],
    [0],
  )

  expected = """
    Cutting 2 symbols frees 0 bytes.
           size  of flash
              0      0.0%  freed
             76     76.0%  still needed
             24     24.0%  unreachable already
              0      0.0%  padding
              0      0.0%  unexplained

    Cut, but still needed: 62 bytes.
             50  function  self_test +2 aliases  [test.c]
             12  constant  warning  [test.c]

    Kept by: 3 symbols.
             50  crc  [crc.c]
             50  hash  [crc.c]
                 and 1 more
    """

  expect_cut(file, "self_test warning -n 2", expected)
}

test "cut lists a caller that's dead today, but not one that the cuts leave dead" with scenarios {
  file = image_of(
    100,
    [
      ("main.c", :function, "main", 0, 10),
      ("test.c", :function, "self_test", 10, 30),
      ("log.c", :function, "log", 40, 10),
      ("main.c", :function, "status", 50, 10),
      ("main.c", :function, "show", 60, 10),
      ("test.c", :function, "old_test", 70, 10),
      ("main.c", :function, "tick", 80, 20),
    ],
    [(1, 2), (2, 3), (3, 6), (12, 2), (14, 2), (16, 3), (51, 4), (61, 2), (71, 2), (81, 2)],
    [0],
  )

  expected = """
    Cutting 3 symbols frees 30 bytes, plus 10 unreachable already.
           size  of flash
             30     30.0%  freed
             30     30.0%  still needed
             40     40.0%  unreachable already
              0      0.0%  padding
              0      0.0%  unexplained

    Freed: 30 bytes.
             10  function  log  [log.c]
             10  function  status  [main.c]
             10  function  show  [main.c]

    Cut, and unreachable already: 10 bytes.
             10  function  old_test  [test.c]

    To remove: 6 references.
              2  self_test  [test.c]  (unreachable) -> log  [log.c]
              1  main  [main.c] -> log  [log.c]
              1  main  [main.c] -> status  [main.c]
              1  self_test  [test.c]  (unreachable) -> status  [main.c]
              1  tick  [main.c] -> log  [log.c]
    """

  expect_cut(file, "log status old_test", expected)
}

test "cut gives the address of a reference that no symbol makes" with scenarios {
  file = image_of(
    92,
    [
      ("main.c", :function, "main", 0, 10),
      ("screen.c", :function, "draw", 14, 10),
      ("screen.c", :table, "font", 24, 60),
    ],
    [(88, 2), (15, 2), (84, 2), (10, 2), (1, 1), (2, 2)],
    [0, 2],
  )

  expected = """
    Cutting 1 symbol frees 60 bytes.
           size  of flash
             60     65.2%  freed
             20     21.7%  still needed
              0      0.0%  unreachable already
              0      0.0%  padding
             12     13.0%  unexplained

    Freed: 60 bytes.
             60  table     font  [screen.c]

    To remove: 6 references.
              1  entry point -> font  [screen.c]
              1  main  [main.c] -> font  [screen.c]
              1  address 0000000a -> font  [screen.c]
              1  draw  [screen.c] -> font  [screen.c]
              1  address 00000054 -> font  [screen.c]
              1  address 00000058 -> font  [screen.c]
    """

  expect_cut(file, "font", expected)
}
