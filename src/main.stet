// crownwatch --shop FILE
import cli
import io
import ./shop

// Checks the shop file.
data Options {
  shop_file: cli.File,  // the machine, the tooling and the materials
}

Options is cli.Cli { shop_file as "--shop FILE" }

fn main() -> u8 {
  options = cli.read<Options>("crownwatch") catch e { return cli.report(e) }
  contents = io.read(options.shop_file.path()) catch e { return io.report(2, "crownwatch: {e}") }
  _ = shop.parse(contents) catch e { return io.report(2, "crownwatch: {options.shop_file}: {e}") }
  0
}
