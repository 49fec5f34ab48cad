// The `explain` command, which checks a limits file before a server is given it.
import addr { Addr }
import cli
import ./limits_file

pub data Options is cli.Cli {
  limits: cli.File,  // the file to check
  address: Addr,     // a client's IP address
}

pub fn run(options: Options) {
  limits = limits_file.read(options.limits.path()).limits()
  match limits.line_for(options.address) {
    some(line) => Console.line("line {line.number}")
    none => Console.line("no line")
  }
}
