// The command line. This is the only module that reads or writes anything.

import cli
import io
import ./sample

// Shows where the bytes of a Wren image went.
type Command =
  | sample(SampleOptions)  // write an image to try the other commands on

data SampleOptions {
  out: cli.File,                 // where to write it
  symbols: sample.SymbolCount?,  // make up a program with N symbols, in place of the thermostat
}

Command is cli.Cli
SampleOptions is cli.Cli { out as "-o --out" }

fn write_sample(options: SampleOptions) {
  file = if options.symbols is some(count) { sample.synthetic(count) } else { sample.thermostat() }
  io.save_or_print(options.out.path(), add => add(file))
}

fn main() -> u8 {
  command = cli.read<Command>("wherebytes") catch e { return cli.report(e) }
  match command {
    :sample(options) => write_sample(options) catch e { return io.report(2, "wherebytes: {e}") }
  }

  0
}
