// The mailpack command, which reads its arguments and does all of the input and output.
import cli
import io
import ./sample

// Compresses address lists, by learning which fields predict others.
type Command =
  | sample(SampleOptions)  // print a made-up list

data SampleOptions {
  rows: Size = 1000,            // how many addresses to make up
  order: sample.Order = :walk,  // street by street, or in no order
  seed: Int = 1,                // another seed gives other people
}

Command is cli.Cli
SampleOptions is cli.Cli { order as "--order" }

fn run(command: Command) {
  match command {
    :sample(options) =>
      io.with_stdout(add => sample.write(options.rows, options.order, options.seed, add))
  }
}

fn main() -> u8 {
  command = cli.read<Command>("mailpack") catch e { return cli.report(e) }
  run(command) catch e { return io.report(1, "mailpack: {e}") }
  0
}
