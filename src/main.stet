// The command line. Only this module and source use files.

import cli
import io
import system
import ./cut_view { Cut }
import ./image
import ./map_view { Listing }
import ./picking { Request, Unmatched }
import ./reader { Reader }
import ./report_rows { Order }
import ./report_view { Report }
import ./sample
import ./source
import ./tree_view { Drawing }
import ./wording

// Shows where the bytes of a Wren image went.
type Command =
  | report(image: cli.File, ReportOptions)  // rank the items and the modules
  | tree(image: cli.File, TreeOptions)  // show what is reachable only through each item
  | map(image: cli.File)  // list the owner of every byte, in the file's order
  | cut(image: cli.File, name: List<Text>, CutOptions)  // show what cutting some symbols would free
  | sample(SampleOptions)  // write an image to try the other commands on

type Count = Int where it >= 1

data ReportOptions {
  top: Count = 15,           // list N rows in each ranking, and total the rest
  order: Order = :retained,  // what to rank by
  folders: Count?,           // total the modules by folder, up to the Nth slash in their names
}

data TreeOptions {
  top: Count = 5,    // list N children of each item, and total the rest
  depth: Count = 6,  // go N levels down
}

data CutOptions {
  modules: List<Text>,  // cut all of a module or a FOLDER/, as well as each NAME or MODULE:NAME
  top: Count = 15,      // list N rows in each list, and total the rest
}

data SampleOptions {
  out: cli.File,                 // where to write it
  symbols: sample.SymbolCount?,  // make up a program with N symbols, in place of the thermostat
}

Command is cli.Cli
ReportOptions is cli.Cli { top as "-n --top", order as "--by" }
TreeOptions is cli.Cli { top as "-n --top", depth as "-d --depth" }
CutOptions is cli.Cli { modules as "-m --module MODULE", top as "-n --top" }
SampleOptions is cli.Cli { out as "-o --out" }

fn run(command: Command) {
  match command {
    :report(path, options) => {
      report = source.read(
        path.path(),
        from => Report.read(Reader.open(from), options.top, options.order, options.folders),
      )
      print_lines(print => report.write(print))
    }
    :tree(path, options) => {
      drawing = source.read(
        path.path(),
        from => Drawing.read(Reader.open(from), options.top, options.depth),
      )
      print_lines(print => drawing.write(print))
    }
    :map(path) => {
      listing = source.read(path.path(), from => Listing.read(Reader.open(from)))
      listing.write(lines => io.with_stdout(add => add(lines)))
    }
    :cut(path, names, options) => {
      request = Request {
        names: names.map(name => system.raw_name_bytes(name)),
        modules: options.modules.map(name => system.raw_name_bytes(name)),
      }

      if request == Request {} {
        fail cli.invalid("wherebytes", "cut needs a NAME or a --module")
      }

      cut = source.read(path.path(), from => Cut.read(Reader.open(from), request, options.top))
      print_lines(print => cut.write(print))
    }
    :sample(options) => {
      file = if options.symbols is some(n) { sample.synthetic(n) } else { sample.thermostat() }
      io.save_or_print(options.out.path(), add => add(file))
    }
  }
}

fn print_lines(write: fn(fn(Str) fails io.Error) fails io.Error) {
  io.with_stdout(add => write(line => {
    add(line)
    add("\n")
  }))
}

fn report_unmatched(request: Request) -> u8 {
  for (kind, names) in [("symbol", request.names), ("module", request.modules)] {
    for name in names {
      Log.line("wherebytes: no {kind} is named {system.unquoted_line(wording.name(name))}")
    }
  }

  2
}

pub fn main() -> u8 {
  command = cli.read<Command>("wherebytes") catch e { return cli.report(e) }
  run(command) catch e {
    return match e {
      image.Damaged(damage) =>
        io.report(1, "wherebytes: bad image: {system.unquoted_line(damage.text())}")
      io.Error(reason) => io.report(2, "wherebytes: {reason}")
      cli.Error(invalid) => cli.report(invalid)
      Unmatched(unmatched) => report_unmatched(unmatched.request)
    }
  }

  0
}
