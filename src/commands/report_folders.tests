import server/scenarios { CommandResult, run_command }
import ../handmade { keyboard }
import ../linker { Definition, Linker }
import ./machine { with_image, with_tool }

// Checks the modules' ranking, and that the rest of the report is as it is without --folders.
fn expect_folders(file: [u8], depth: Int, options: Str, expected: Str) {
  with_image(file, () => {
    usual = run_command("report fw.wren {options}").stdout
    sections = usual.trim_end().split_text("\n\n").map(section => {
      if section.starts_with("Modules") { expected } else { section }
    })

    expect usual.contains("\n\nModules")
    expect run_command("report fw.wren --folders {depth} {options}")
      == CommandResult { stdout: "{sections.join("\n\n")}\n" }
  })
}

test "report totals the modules by their first folders" with scenarios {
  expected = """
    Modules. At least what one retains would vanish with it.
           size     retained  of flash  unreachable
             10          104     86.7%            0  main.c
             62           46     38.3%           16  lib/  (4 modules)
             18           32     26.7%            0  drivers/  (2 modules)
             18           18     15.0%            0  runtime.c
             12           12     10.0%            0  libc.c
    """

  expect_folders(keyboard(), 1, "", expected)
}

test "a module with too few slashes keeps its own row" with scenarios {
  expected = """
    Modules. At least what one retains would vanish with it.
           size     retained  of flash  unreachable
             10          104     86.7%            0  main.c
             48           32     26.7%           16  lib/usb/  (3 modules)
              8           22     18.3%            0  drivers/temp.c
             18           18     15.0%            0  runtime.c
             14           14     11.7%            0  lib/crc.c
             12           12     10.0%            0  libc.c
             10           10      8.3%            0  drivers/uart.c
    """

  expect_folders(keyboard(), 2, "", expected)
}

test "folders are ranked with the other modules, and the rest counts rows" with scenarios {
  expected = """
    Modules. At least what one retains would vanish with it.
           size     retained  of flash  unreachable
             48           32     26.7%           16  lib/usb/  (3 modules)
             18           18     15.0%            0  runtime.c
             54                                   0  and 5 more
    """

  expect_folders(keyboard(), 2, "--by size -n 2", expected)
}

test "a folder's name isn't tidied, and it ties as its first module would" with scenarios {
  var linker = Linker.new()
  for name in [
    "main.c", "net/tcp.c", "./net/udp.c", "/sdk/boot.c", "net\\ip.c", "util.c", "net/arp.c",
    "util.c", "docs/empty.c", "net//dns.c",
  ] {
    _ = linker.add_module(name)
  }

  start = linker.place(Definition { name: "main" }, 8)
  linker.add_entry_point(start)
  called: [(Str, u32, Size)] = [
    ("arp_ask", 6, 4),
    ("udp_send", 2, 12),
    ("boot", 3, 12),
    ("ip_route", 4, 6),
    ("min", 5, 2),
    ("tcp_open", 1, 6),
    ("max", 7, 2),
    ("dns_find", 9, 2),
  ]
  for (name, module, size) in called {
    linker.refer(start, linker.place(Definition { name, module }, size))
  }

  expected = """
    Modules. At least what one retains would vanish with it.
           size     retained  of flash  unreachable
              8           54    100.0%            0  main.c
             12           12     22.2%            0  net/  (3 modules)
             12           12     22.2%            0  ./  (1 module)
             12           12     22.2%            0  /  (1 module)
              6            6     11.1%            0  net\\ip.c
              2            2      3.7%            0  util.c
              2            2      3.7%            0  util.c
              0            0      0.0%            0  docs/  (1 module)
    """

  expect_folders(linker.finish(), 1, "", expected)
}

test "--folders takes a number that's at least 1" with scenarios {
  with_tool(() => {
    for depth in ["0", "-1", "1.5", "lib/", ""] {
      refused = run_command("report fw.wren --folders {depth}")
      expect refused.exit_code == 2
        and refused.stdout == ""
        and refused.stderr.contains("--folders")
    }

    expect run_command("report fw.wren --folders {Int.max_value()}")
      == run_command("report fw.wren")
  })
}
