import server/scenarios { CommandResult, run_command }
import ../handmade { second_entry, two_utils }
import ./machine { with_image, with_tool }

test "report ranks by what would vanish, and totals the rest" with scenarios {
  expected = """
    The file has 17,134 bytes, and its flash has 16,014.
           size  of file
          9,744    56.9%  functions
            871     5.1%  constants
          5,072    29.6%  tables
             27     0.2%  padding
            300     1.8%  unexplained
          1,120     6.5%  metadata, which isn't in flash

    Items. What one retains would vanish with it.
           size     retained  of flash
            128       13,985     87.3%  table     vectors  [startup.c]
         15,559                         and 23 more

    Modules. At least what one retains would vanish with it.
           size     retained  of flash  unreachable
            214       13,985     87.3%            0  startup.c
         15,473                               1,702  and 6 more

    Unreachable: 1,702 bytes that no entry point leads to.
          1,190  function  self_test  [sensor.c]
            512  and 1 more

    Unexplained: 300 bytes that nothing accounts for.
            300  at offset 00003d9a, which is address 00003d62
    """

  with_tool(() => {
    expect run_command("report fw.wren -n 1") == CommandResult { stdout: "{expected}\n" }
    expect run_command("report fw.wren -n 0").exit_code == 2
  })
}

test "report doesn't promise screen.c the end of log.c's string" with scenarios {
  expected = """
    The file has 17,134 bytes, and its flash has 16,014.
           size  of file
          9,744    56.9%  functions
            871     5.1%  constants
          5,072    29.6%  tables
             27     0.2%  padding
            300     1.8%  unexplained
          1,120     6.5%  metadata, which isn't in flash

    Items. What one retains would vanish with it.
           size     retained  of flash
            128       13,985     87.3%  table     vectors  [startup.c]
             86       12,363     77.2%  function  reset  [startup.c]
            412       12,211     76.3%  function  main  [main.c]
             94        6,517     40.7%  function  log_status  [log.c]
          1,638        6,408     40.0%  function  printf  [printf.c]
          2,406        4,586     28.6%  function  format_float  [printf.c]
            918        4,304     26.9%  function  draw_screen  [screen.c]
            346        3,386     21.1%  function  draw_text  [screen.c]
          3,040        3,040     19.0%  table     font  [screen.c]
            270        1,294      8.1%  function  read_sensor  [sensor.c]
          1,024        1,024      6.4%  table     thermistor_curve  [sensor.c]
            634          970      6.1%  function  regulate  [main.c]
            874          874      5.5%  function  float_divide  [runtime.c]
            696          696      4.3%  table     powers_of_ten  [printf.c]
            610          610      3.8%  function  float_multiply  [runtime.c]
          2,511                         and 9 more

    Modules. At least what one retains would vanish with it.
           size     retained  of flash  unreachable
            214       13,985     87.3%            0  startup.c
          1,440       12,269     76.6%            0  main.c
            109        6,517     40.7%            0  log.c
          4,924        6,408     40.0%            0  printf.c
          4,312        4,304     26.9%            0  screen.c
          1,692        1,692     10.6%            0  runtime.c
          2,996        1,294      8.1%        1,702  sensor.c

    Unreachable: 1,702 bytes that no entry point leads to.
          1,190  function  self_test  [sensor.c]
            512  constant  test_pattern  [sensor.c]

    Unexplained: 300 bytes that nothing accounts for.
            300  at offset 00003d9a, which is address 00003d62
    """

  with_tool(() => {
    expect run_command("report fw.wren") == CommandResult { stdout: "{expected}\n" }
  })
}

test "report can rank by size" with scenarios {
  with_tool(() => {
    lines = run_command("report fw.wren --by size -n 4").stdout
    expect lines.contains("""
      retained  of flash
            3,040        3,040     19.0%  table     font  [screen.c]
            2,406        4,586     28.6%  function  format_float  [printf.c]
            1,638        6,408     40.0%  function  printf  [printf.c]
            1,190            0      0.0%  function  self_test  [sensor.c]  (unreachable)
      """)
    expect lines.contains(
      "unreachable\n      4,924        6,408     40.0%            0  printf.c\n"
    )
  })
}

test "report marks an item that a reachable one overlaps from outside" with scenarios {
  expected = """
    Items. What one retains would vanish with it.
           size     retained  of flash
             10          105     87.5%  function  main  [main.c]
             10           70     58.3%  function  f_tail  [f.c]  (overlapped)
             60           60     50.0%  function  big  [f.c]
             10           10      8.3%  function  f  [f.c]
              6           10      8.3%  table     table  [f.c]
              5            5      4.2%  constant  ok  [main.c]
              4            4      3.3%  table     head  [f.c]  (overlapped)
             12            0      0.0%  constant  old_menu  [main.c]  (unreachable)
              3            0      0.0%  constant  old  [main.c]  (unreachable)

    Modules. At least what one retains would vanish with it.
           size     retained  of flash  unreachable
             30          105     87.5%           15  main.c
             90           90     75.0%            0  f.c

    Unreachable: 15 bytes that no entry point leads to.
             12  constant  old_menu  [main.c]
              3  constant  old  [main.c]
    """

  with_image(second_entry(), () => {
    expect run_command("report fw.wren").stdout.cut_text("\n\n").1 == "{expected}\n"
  })
}

test "report lists two modules with one name apart, and shows odd names safely" with scenarios {
  expected = """
    The file has 353 bytes, and its flash has 100.
           size  of file
             84    23.8%  functions
             16     4.5%  constants
              0     0.0%  tables
              0     0.0%  padding
              1     0.3%  unexplained
            252    71.4%  metadata, which isn't in flash

    Items. What one retains would vanish with it.
           size     retained  of flash
             10          100    100.0%  function  main  [main.c]
             30           46     46.0%  function  max\u{fffd}  [util.c]
             24           24     24.0%  function  clamp  [main.c]
             20           20     20.0%  function  min  [util.c]
             16           16     16.0%  constant  (no name)  [util.c]

    Modules. At least what one retains would vanish with it.
           size     retained  of flash  unreachable
             34          100    100.0%            0  main.c
             46           46     46.0%            0  util.c
             20           20     20.0%            0  util.c

    Unexplained: 1 byte that nothing accounts for.
              1  at offset 00000160, outside the flash
    """

  with_image(two_utils() + ['!'], () => {
    expect run_command("report fw.wren") == CommandResult { stdout: "{expected}\n" }
  })
}
