import server/scenarios { CommandResult, run_command }
import ./machine { with_tool }

test "map lists the pieces of a function on each side of its table" with scenarios {
  with_tool(() => {
    lines = run_command("map fw.wren").stdout
    expect lines.starts_with("""
      offset    address          size  owner
      00000000  -                  56  metadata: header
      00000038  00000000          128  table vectors  [startup.c]
      """)
    expect lines.contains("""
      000023b7  0000237f            1  padding
      000023b8  00002380        1,200  function printf  [printf.c]
      00002868  00002830          184  table printf.cases  [printf.c]
      00002920  000028e8          438  function printf  [printf.c]
      """)
    expect lines.contains("""
      00003d58  00003d20           66  function memcpy +1 alias  [runtime.c]
      00003d9a  00003d62          300  unexplained
      00003ec6  -                 500  metadata: symbols
      """)
  })
}

test "map lists all of a small made-up program" with scenarios {
  expected = """
    offset    address          size  owner
    00000000  -                  56  metadata: header
    00000038  00000000           66  function function_0  [module_0.c]
    0000007a  00000042            2  padding
    0000007c  00000044          110  constant constant_1  [module_0.c]
    000000ea  000000b2            2  padding
    000000ec  000000b4           77  function function_2  [module_0.c]
    00000139  00000101            3  padding
    0000013c  00000104           32  function function_3  [module_0.c]
    0000015c  00000124          118  function function_4  [module_0.c]
    000001d2  -                 100  metadata: symbols
    00000236  -                   6  metadata: modules
    0000023c  -                 128  metadata: references
    000002bc  -                   4  metadata: entry points
    000002c0  -                  60  metadata: names
    """

  with_tool(() => {
    expect run_command("sample -o fw.wren --symbols 5") == CommandResult {}
    expect run_command("map fw.wren") == CommandResult { stdout: "{expected}\n" }
  })
}
