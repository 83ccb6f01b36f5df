import server/scenarios { CommandResult, run_command }
import ../handmade { image_of, second_entry }
import ./machine { with_image, with_tool }

test "tree shows the largest branches, and says what it leaves out" with scenarios {
  expected = """
           size     retained
                      13,985  entry points
            128       13,985  └─ vectors  [startup.c]
             86       12,363     ├─ reset  [startup.c]
            412       12,211     │  ├─ main  [main.c]
             94        6,517     │  │  ├─ log_status  [log.c]  (7 below)
            918        4,304     │  │  ├─ draw_screen  [screen.c]  (2 below)
                         978     │  │  └─ and 2 more
             66           66     │  └─ memcpy +1 alias  [runtime.c]
            270        1,294     ├─ read_sensor  [sensor.c]
          1,024        1,024     │  └─ thermistor_curve  [sensor.c]
                         200     └─ and 2 more
    """

  with_tool(() => {
    expect run_command("tree fw.wren -n 2 -d 4") == CommandResult { stdout: "{expected}\n" }
  })
}

test "tree marks an overlapped item, before the count of what's below" with scenarios {
  expected = """
           size     retained
                         105  entry points
             10          105  └─ main  [main.c]
             10           70     ├─ f_tail  [f.c]  (overlapped)  (1 below)
             10           10     ├─ f  [f.c]
              6           10     ├─ table  [f.c]  (1 below)
              5            5     └─ ok  [main.c]
    """

  with_image(second_entry(), () => {
    expect run_command("tree fw.wren -d 2") == CommandResult { stdout: "{expected}\n" }
  })
}

test "tree draws what bytes with no symbol refer to as an entry point" with scenarios {
  file = image_of(
    110,
    [
      ("main.c", :function, "main", 0, 10),
      ("main.c", :function, "scan", 10, 12),
      ("main.c", :function, "blink", 22, 12),
      ("main.c", :function, "beep", 34, 4),
      ("main.c", :function, "tick", 38, 6),
      ("data.c", :table, "keymap", 44, 20),
      ("data.c", :table, "font", 64, 40),
    ],
    [(1, 2), (2, 1), (3, 3), (4, 4), (11, 5), (23, 5), (5, 6), (106, 6)],
    [0],
  )

  expected = """
           size     retained
                         104  entry points
             10           64  ├─ main  [main.c]
             20           20  │  ├─ keymap  [data.c]
             12           12  │  ├─ scan  [main.c]
                          22  │  └─ and 3 more
             40           40  └─ font  [data.c]
    """

  with_image(file, () => {
    expect run_command("tree fw.wren -n 2") == CommandResult { stdout: "{expected}\n" }
  })
}

test "tree exits with 2 if the file is missing" with scenarios {
  with_tool(() => {
    expect run_command("tree missing.wren") == CommandResult {
      exit_code: 2,
      stderr: "wherebytes: \"missing.wren\": no such file or folder\n",
    }
  })
}
