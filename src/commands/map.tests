import server/scenarios { run_command }
import ./machine { with_tool }

test "map lists the pieces of a function on each side of its table" with scenarios {
  with_tool(() => {
    lines = run_command("map fw.wren").stdout
    expect lines.starts_with("""
      offset    address          size  owner
      00000000  -                  56  metadata: header
      00000038  00000000          128  table vectors  [startup.c]
      """)
    expect lines.contains("""
      000023b7  0000237f            1  padding
      000023b8  00002380        1,200  function printf  [printf.c]
      00002868  00002830          184  table printf.cases  [printf.c]
      00002920  000028e8          438  function printf  [printf.c]
      """)
    expect lines.contains("""
      00003d58  00003d20           66  function memcpy +1 alias  [runtime.c]
      00003d9a  00003d62          300  unexplained
      00003ec6  -                 500  metadata: symbols
      """)
  })
}
