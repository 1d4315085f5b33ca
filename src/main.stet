// The command line.
import cli
import io
import system
import ./lab

// Plays tutor songs when a bird pecks a key, and the same songs later to its partner.
type Subcommand =
  | check(Check)  // check a config file

data Check {
  config: cli.File,  // the pairs, and each bird's limits
}

Subcommand is cli.Cli
Check is cli.Cli { config as "--config FILE" }

fn complain(exit_code: u8, message: Str) -> u8 {
  io.report(exit_code, "playbacks: {system.unquoted_line(message)}")
}

fn check_config(options: Check) -> u8 {
  loaded = lab.load(options.config.path()) catch e {
    return complain(2, "{options.config.text()}: {e.reason}")
  }

  Console.print("ok: {loaded.pairs.size.with_noun("pair", "pairs")}")
  0
}

fn main() -> u8 {
  subcommand = cli.read<Subcommand>("playbacks") catch e { return cli.report(e) }
  match subcommand {
    :check(options) => check_config(options)
  }
}
