// What cut says is freed, dead or kept, and which references have to go.

import server/scenarios
import ../handmade { image_of, second_entry }
import ../sample
import ./machine { expect_cut }

test "cut frees what two functions keep between them" with scenarios {
  file = image_of(
    120,
    [
      ("main.c", :function, "main", 0, 20),
      ("log.c", :function, "log_info", 20, 8),
      ("log.c", :function, "log_error", 28, 8),
      ("main.c", :function, "printf", 36, 60),
      ("log.c", :function, "log_trace", 96, 14),
    ],
    [(2, 1), (6, 2), (10, 2), (22, 3), (30, 3), (98, 3)],
    [0],
  )

  expected = """
    Cutting 3 symbols frees 76 bytes, plus 14 unreachable already.
           size  of flash
             76     63.3%  freed
             20     16.7%  still needed
             14     11.7%  unreachable already
              0      0.0%  padding
             10      8.3%  unexplained

    Freed: 76 bytes.
             60  function  printf  [main.c]
              8  function  log_info  [log.c]
              8  function  log_error  [log.c]

    Cut, and unreachable already: 14 bytes.
             14  function  log_trace  [log.c]

    To remove: 3 references.
              2  main  [main.c] -> log_error  [log.c]
              1  main  [main.c] -> log_info  [log.c]
    """

  expect_cut(file, "log_info -m log.c", expected)
}

test "cut counts the sample's dead code" with scenarios {
  expected = """
    Cutting 1 symbol frees 0 bytes, plus 1,190 unreachable already.
           size  of flash
              0      0.0%  freed
         13,985     87.3%  still needed
          1,702     10.6%  unreachable already
             27      0.2%  padding
            300      1.9%  unexplained

    Cut, and unreachable already: 1,190 bytes.
          1,190  function  self_test  [sensor.c]
    """

  expect_cut(sample.thermostat(), "self_test", expected)
}

test "cut counts no dead byte that another symbol covers, even a dead one" with scenarios {
  file = image_of(
    120,
    [
      ("main.c", :function, "main", 0, 10),
      ("test.c", :function, "self_test", 10, 40),
      ("demo.c", :constant, "pattern", 50, 12),
      ("test.c", :constant, "old_menu", 62, 20),
      ("main.c", :constant, "ok", 77, 5),
      ("test.c", :function, "stub", 82, 8),
      ("demo.c", :function, "idle", 82, 8),
      ("demo.c", :function, "demo", 90, 24),
      ("test.c", :table, "grid", 100, 6),
      ("test.c", :function, "probe", 114, 6),
    ],
    [(1, 4), (2, 9), (12, 2)],
    [0],
  )

  expected = """
    Cutting 5 symbols frees 6 bytes, plus 55 unreachable already.
           size  of flash
              6      5.0%  freed
             15     12.5%  still needed
             99     82.5%  unreachable already
              0      0.0%  padding
              0      0.0%  unexplained

    Freed: 6 bytes.
              6  function  probe  [test.c]

    Cut, and unreachable already: 55 bytes.
             40  function  self_test  [test.c]
             15  constant  old_menu  [test.c]

    To remove: 1 reference.
              1  main  [main.c] -> probe  [test.c]
    """

  expect_cut(file, "-m test.c", expected)
}

// Two modules' functions are folded into one, and so are the ends of their strings.
fn folded() -> List<u8> {
  image_of(
    100,
    [
      ("main.c", :function, "main", 0, 10),
      ("a.c", :function, "f", 10, 20),
      ("b.c", :function, "g", 10, 20),
      ("b.c", :table, "table", 30, 40),
      ("a.c", :constant, "warning", 70, 30),
      ("b.c", :constant, "tail", 88, 12),
    ],
    [(2, 2), (4, 4), (6, 5), (12, 3)],
    [0],
  )
}

test "cut keeps an item whose alias is left, and the tail of a string" with scenarios {
  expected = """
    Cutting 2 symbols frees 18 bytes.
           size  of flash
             18     18.0%  freed
             82     82.0%  still needed
              0      0.0%  unreachable already
              0      0.0%  padding
              0      0.0%  unexplained

    Freed: 18 bytes.
             18  constant  warning  [a.c]

    Cut, but still needed: 20 bytes.
             20  function  f +1 alias  [a.c]

    Kept by: 1 symbol.
             20  g  [b.c]

    To remove: 1 reference.
              1  main  [main.c] -> warning  [a.c]
    """

  expect_cut(folded(), "f warning", expected)
}

test "cut drops a reference to a picked alias, though its item is left" with scenarios {
  expected = """
    Cutting 3 symbols frees 60 bytes.
           size  of flash
             60     60.0%  freed
             40     40.0%  still needed
              0      0.0%  unreachable already
              0      0.0%  padding
              0      0.0%  unexplained

    Freed: 60 bytes.
             40  table     table  [b.c]
             20  function  f +1 alias  [a.c]

    Cut, but still needed: 12 bytes.
             12  constant  tail  [b.c]

    Kept by: 1 symbol.
             12  warning  [a.c]

    To remove: 2 references.
              1  main  [main.c] -> g  [b.c]
              1  main  [main.c] -> tail  [b.c]
    """

  expect_cut(folded(), "-m b.c", expected)
}

test "cut names the function that keeps a second entry point" with scenarios {
  expected = """
    Cutting 1 symbol frees 0 bytes.
           size  of flash
              0      0.0%  freed
            105     87.5%  still needed
             15     12.5%  unreachable already
              0      0.0%  padding
              0      0.0%  unexplained

    Cut, but still needed: 10 bytes.
             10  function  f_tail  [f.c]

    Kept by: 1 symbol.
             10  f  [f.c]

    To remove: 1 reference.
              1  main  [main.c] -> f_tail  [f.c]
    """

  expect_cut(second_entry(), "f_tail", expected)
}

test "cut names each alias that keeps an item, but no label or dead symbol" with scenarios {
  file = image_of(
    100,
    [
      ("main.c", :function, "main", 0, 10),
      ("test.c", :function, "self_test", 10, 50),
      ("main.c", :constant, "low_battery", 66, 16),
      ("test.c", :constant, "warning", 70, 12),
      ("crc.c", :function, "crc", 10, 50),
      ("crc.c", :function, "hash", 10, 50),
      ("crc.c", :function, "crc_start", 10, 0),
      ("crc.c", :constant, "unused", 60, 40),
    ],
    [(1, 4), (2, 2)],
    [0],
  )

  expected = """
    Cutting 2 symbols frees 0 bytes.
           size  of flash
              0      0.0%  freed
             76     76.0%  still needed
             24     24.0%  unreachable already
              0      0.0%  padding
              0      0.0%  unexplained

    Cut, but still needed: 62 bytes.
             50  function  self_test +2 aliases  [test.c]
             12  constant  warning  [test.c]

    Kept by: 3 symbols.
             50  crc  [crc.c]
             50  hash  [crc.c]
                 and 1 more
    """

  expect_cut(file, "self_test warning -n 2", expected)
}

test "cut names a maker by its remaining symbols, and its bytes as they're named today"
    with scenarios {
  expected = """
    Cutting 2 symbols frees 40 bytes.
           size  of flash
             40     40.0%  freed
             60     60.0%  still needed
              0      0.0%  unreachable already
              0      0.0%  padding
              0      0.0%  unexplained

    Freed: 40 bytes.
             40  table     table  [b.c]

    Cut, but still needed: 20 bytes.
             20  function  f +1 alias  [a.c]

    Kept by: 1 symbol.
             20  g  [b.c]

    To remove: 1 reference.
              1  g  [b.c] -> table  [b.c]
    """

  expect_cut(folded(), "f table", expected)
}

test "cut passes a reference to the outer item, and drops one to a gone item's label"
    with scenarios {
  file = image_of(
    90,
    [
      ("main.c", :function, "main", 0, 10),
      ("a.c", :function, "outer", 10, 30),
      ("a.c", :function, "inner", 30, 10),
      ("a.c", :function, "helper", 40, 16),
      ("a.c", :table, "curve", 56, 24),
      ("main.c", :table, "curve_mid", 60, 0),
    ],
    [(2, 1), (4, 2), (6, 5), (32, 3), (84, 4)],
    [0],
  )

  expected = """
    Cutting 2 symbols frees 24 bytes.
           size  of flash
             24     26.7%  freed
             56     62.2%  still needed
              0      0.0%  unreachable already
              0      0.0%  padding
             10     11.1%  unexplained

    Freed: 24 bytes.
             24  table     curve  [a.c]

    Cut, but still needed: 10 bytes.
             10  function  inner  [a.c]

    Kept by: 1 symbol.
             10  outer  [a.c]

    To remove: 3 references.
              1  main  [main.c] -> inner  [a.c]
              1  main  [main.c] -> curve_mid  [main.c]
              1  address 00000054 -> curve  [a.c]
    """

  expect_cut(file, "inner curve", expected)
}

test "cut doesn't pass a label on to a shorter item at its address" with scenarios {
  file = image_of(
    20,
    [
      ("main.c", :function, "main", 0, 10),
      ("a.c", :function, "outer", 10, 10),
      ("b.c", :function, "inner", 10, 5),
      ("b.c", :function, "start", 10, 0),
    ],
    [(2, 3)],
    [0],
  )

  expected = """
    Cutting 1 symbol frees 10 bytes.
           size  of flash
             10     50.0%  freed
             10     50.0%  still needed
              0      0.0%  unreachable already
              0      0.0%  padding
              0      0.0%  unexplained

    Freed: 10 bytes.
              5  function  outer  [a.c]
              5  function  inner  [b.c]

    To remove: 1 reference.
              1  main  [main.c] -> start  [b.c]
    """

  expect_cut(file, "-m a.c", expected)
}

test "cut lists a caller that's dead today, but not one that the cuts leave dead" with scenarios {
  file = image_of(
    100,
    [
      ("main.c", :function, "main", 0, 10),
      ("test.c", :function, "self_test", 10, 30),
      ("log.c", :function, "log", 40, 10),
      ("main.c", :function, "status", 50, 10),
      ("main.c", :function, "show", 60, 10),
      ("test.c", :function, "old_test", 70, 10),
      ("main.c", :function, "tick", 80, 20),
    ],
    [(1, 2), (2, 3), (3, 6), (12, 2), (14, 2), (16, 3), (51, 4), (61, 2), (71, 2), (81, 2)],
    [0],
  )

  expected = """
    Cutting 3 symbols frees 30 bytes, plus 10 unreachable already.
           size  of flash
             30     30.0%  freed
             30     30.0%  still needed
             40     40.0%  unreachable already
              0      0.0%  padding
              0      0.0%  unexplained

    Freed: 30 bytes.
             10  function  log  [log.c]
             10  function  status  [main.c]
             10  function  show  [main.c]

    Cut, and unreachable already: 10 bytes.
             10  function  old_test  [test.c]

    To remove: 6 references.
              2  self_test  [test.c]  (unreachable) -> log  [log.c]
              1  main  [main.c] -> log  [log.c]
              1  main  [main.c] -> status  [main.c]
              1  self_test  [test.c]  (unreachable) -> status  [main.c]
              1  tick  [main.c] -> log  [log.c]
    """

  expect_cut(file, "log status old_test", expected)
}

test "cut gives the address of a reference that no symbol makes" with scenarios {
  file = image_of(
    92,
    [
      ("main.c", :function, "main", 0, 10),
      ("screen.c", :function, "draw", 14, 10),
      ("screen.c", :table, "font", 24, 60),
    ],
    [(88, 2), (15, 2), (84, 2), (10, 2), (1, 1), (2, 2)],
    [0, 2],
  )

  expected = """
    Cutting 1 symbol frees 60 bytes.
           size  of flash
             60     65.2%  freed
             20     21.7%  still needed
              0      0.0%  unreachable already
              0      0.0%  padding
             12     13.0%  unexplained

    Freed: 60 bytes.
             60  table     font  [screen.c]

    To remove: 6 references.
              1  entry point -> font  [screen.c]
              1  main  [main.c] -> font  [screen.c]
              1  address 0000000a -> font  [screen.c]
              1  draw  [screen.c] -> font  [screen.c]
              1  address 00000054 -> font  [screen.c]
              1  address 00000058 -> font  [screen.c]
    """

  expect_cut(file, "font", expected)
}

test "cut passes a gone item's reference to the dead one around it, and counts a picked label"
    with scenarios {
  file = image_of(
    100,
    [
      ("main.c", :function, "main", 0, 10),
      ("net.c", :function, "old_send", 10, 30),
      ("net.c", :function, "send", 28, 12),
      ("log.c", :function, "log", 40, 20),
      ("main.c", :table, "curve", 60, 40),
      ("main.c", :table, "curve_mid", 80, 0),
    ],
    [(1, 2), (30, 3), (2, 4), (3, 5)],
    [0],
  )

  expected = """
    Cutting 3 symbols frees 32 bytes.
           size  of flash
             32     32.0%  freed
             50     50.0%  still needed
             18     18.0%  unreachable already
              0      0.0%  padding
              0      0.0%  unexplained

    Freed: 32 bytes.
             20  function  log  [log.c]
             12  function  send  [net.c]

    To remove: 3 references.
              1  main  [main.c] -> send  [net.c]
              1  main  [main.c] -> curve_mid  [main.c]
              1  old_send  [net.c]  (unreachable) -> log  [log.c]
    """

  expect_cut(file, "send log curve_mid", expected)
}
