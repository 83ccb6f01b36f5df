// Which symbols cut's arguments pick, and what it refuses.

import server/scenarios { CommandResult, run_command }
import ../handmade { Row, image_of, keyboard, two_utils }
import ../sample
import ./machine { expect_cut, with_image, with_tool }

fn three_inits() -> List<u8> {
  image_of(
    100,
    [
      ("main.c", :function, "main", 0, 10),
      ("adc.c", :function, "init", 10, 20),
      ("usb.c", :function, "init", 30, 20),
      ("spi.c", :function, "init", 50, 20),
      ("usb.c", :function, "usb_irq", 70, 30),
    ],
    [(2, 1), (4, 2), (6, 3)],
    [0, 4],
  )
}

test "cut takes a name with its module's, and totals the rest of each list" with scenarios {
  expected = """
    Cutting 3 symbols frees 70 bytes.
           size  of flash
             70     70.0%  freed
             30     30.0%  still needed
              0      0.0%  unreachable already
              0      0.0%  padding
              0      0.0%  unexplained

    Freed: 70 bytes.
             30  function  usb_irq  [usb.c]
             20  function  init  [adc.c]
             20  and 1 more

    To remove: 3 references.
              1  entry point -> usb_irq  [usb.c]
              1  main  [main.c] -> init  [adc.c]
              1  and 1 more
    """

  expect_cut(three_inits(), "adc.c:init --module usb.c -n 2", expected)
}

test "cut takes several names and modules of the sample" with scenarios {
  expected = """
    Cutting 9 symbols frees 10,829 bytes, plus 1,190 unreachable already.
           size  of flash
         10,829     67.6%  freed
          3,156     19.7%  still needed
          1,702     10.6%  unreachable already
             27      0.2%  padding
            300      1.9%  unexplained

    Freed: 10,829 bytes.
          3,040  table     font  [screen.c]
          2,406  function  format_float  [printf.c]
          1,638  function  printf  [printf.c]
            918  function  draw_screen  [screen.c]
          2,827  and 8 more

    Cut, and unreachable already: 1,190 bytes.
          1,190  function  self_test  [sensor.c]

    Cut, but still needed: 66 bytes.
             66  function  memcpy +1 alias  [runtime.c]

    Kept by: 1 symbol.
             66  copy_bytes  [runtime.c]

    To remove: 2 references.
              1  main  [main.c] -> draw_screen  [screen.c]
              1  main  [main.c] -> log_status  [log.c]
    """

  expect_cut(
    sample.thermostat(),
    "format_float memcpy self_test -m screen.c -m log.c -n 4",
    expected,
  )
}

test "cut takes both modules that have a name" with scenarios {
  expected = """
    Cutting 3 symbols frees 90 bytes.
           size  of flash
             90     90.0%  freed
             10     10.0%  still needed
              0      0.0%  unreachable already
              0      0.0%  padding
              0      0.0%  unexplained

    Freed: 90 bytes.
             30  function  max\u{fffd}  [util.c]
             24  function  clamp  [main.c]
             20  function  min  [util.c]
             16  constant  (no name)  [util.c]

    To remove: 2 references.
              1  main  [main.c] -> min  [util.c]
              1  main  [main.c] -> max\u{fffd}  [util.c]
    """

  expect_cut(two_utils(), "-m util.c", expected)
}

test "cut takes a folder" with scenarios {
  expected = """
    Cutting 2 symbols frees 36 bytes.
           size  of flash
             36     30.0%  freed
             68     56.7%  still needed
             16     13.3%  unreachable already
              0      0.0%  padding
              0      0.0%  unexplained

    Freed: 36 bytes.
             14  function  divide  [runtime.c]
             10  function  uart_put  [drivers/uart.c]
              8  function  temp_read  [drivers/temp.c]
              4  function  delay  [runtime.c]

    To remove: 2 references.
              1  main  [main.c] -> temp_read  [drivers/temp.c]
              1  main  [main.c] -> uart_put  [drivers/uart.c]
    """

  expect_cut(keyboard(), "-m drivers/", expected)
}

test "cut counts a symbol once, however many folders and modules pick it" with scenarios {
  expected = """
    Cutting 5 symbols frees 46 bytes, plus 16 unreachable already.
           size  of flash
             46     38.3%  freed
             58     48.3%  still needed
             16     13.3%  unreachable already
              0      0.0%  padding
              0      0.0%  unexplained

    Freed: 46 bytes.
             20  function  usb_poll  [lib/usb/core.c]
             12  function  keys_send  [lib/usb/keys.c]
              8  table     crc_table  [lib/crc.c]
              6  function  crc16  [lib/crc.c]

    Cut, and unreachable already: 16 bytes.
             16  function  dfu_start  [lib/usb/class/dfu.c]

    To remove: 3 references.
              1  main  [main.c] -> usb_poll  [lib/usb/core.c]
              1  main  [main.c] -> crc16  [lib/crc.c]
              1  main  [main.c] -> keys_send  [lib/usb/keys.c]
    """

  expect_cut(keyboard(), "-m lib/usb/ -m lib/ -m lib/crc.c", expected)
}

test "cut says what matches nothing, or that nothing was given" with scenarios {
  with_image(three_inits(), () => {
    expect run_command("cut fw.wren init usb_isr")
      == CommandResult { exit_code: 2, stderr: "wherebytes: no symbol is named usb_isr\n" }
    expect run_command("cut fw.wren -m init usb.c -m init") == CommandResult {
      exit_code: 2,
      stderr: "wherebytes: no symbol is named usb.c\nwherebytes: no module is named init\n",
    }

    expect run_command("cut fw.wren -m 'src\\a\u{1b}.c'").stderr
      == "wherebytes: no module is named src\\a\u{fffd}.c\n"
    expect run_command("cut fw.wren") == CommandResult {
      exit_code: 2,
      stderr: "wherebytes: cut needs a NAME or a --module (see --help)\n",
    }
  })
}

test "cut refuses a folder that no module's name begins with" with scenarios {
  with_image(keyboard(), () => {
    expect run_command("cut fw.wren -m lib/ -m usb/")
      == CommandResult { exit_code: 2, stderr: "wherebytes: no module is named usb/\n" }
  })
}

test "cut's other failures are as in report" with scenarios {
  with_tool(() => {
    expect run_command("cut notes.txt main") == run_command("report notes.txt")
    expect run_command("cut x main") == run_command("report x")
    expect run_command("cut fw.wren main -n 0").exit_code == 2
  })
}

test "cut refuses a damaged image before it looks for a name" with scenarios {
  symbols: [Row] = [("main.c", :function, "main", 0, 10), ("main.c", :table, "font", 10, 21)]
  with_image(image_of(30, symbols, [(1, 1)], [0]), () => {
    refused = run_command("cut fw.wren no_such_name")
    expect refused.exit_code == 1
      and refused.stdout == ""
      and refused.stderr.contains("outside the flash")
  })
}
