// crownwatch --shop FILE FOLDER
import cli
import io { Folder }
import sockets
import tasks
import ./drop_folder
import ./holding
import ./leases
import ./names
import ./off_limits
import ./shop { Shop }
import ./sidecars
import ./twins
import ./watcher
import ./watches

// No program, however odd, may crash the watcher and so leave the others unchecked.
must only panic explicitly

// So the claims on `settle` cover every change to a file, apart from withdrawing a crowning file
// and clearing up the holding folder.
claim never uses files except [
  files.read,
  Folder.open_to_edit,
  Folder.lock,
  drop_folder.settle,
  sidecars.withdraw_crowning,
  holding.bring_back_all,
]

// A file that another process has a lease on can't stall the watcher. No file in the drop folder is
// opened by a call that would wait for it.
claim never uses Folder.read
claim never uses Folder.read_text
claim never uses Folder.open except [leases.open]
claim never uses Folder.is_open_for_writing except [leases.is_open_for_writing]
claim never uses Folder.rename except [leases.rename]
claim never uses Folder.rename_new except [leases.rename_new, twins.make]

// No folder is made without a model for its permissions.
claim never uses Folder.make_folders except [twins.make]

// Nothing in the rejected folder is checked, however its name is spelled.
claim before drop_folder.settle(_, _, name) {
  not name.starts_with("rejected/")
    and last off_limits.is_among_the_rejected(_, name) returned false
}

// No program is ever removed or overwritten.
claim before Folder.remove(_, path) { not names.has_program_suffix(path) }
claim before Folder.save(_, path) { not names.has_program_suffix(path) }

claim before Folder.rename(_, _, to) inside drop_folder.settle {
  names.is_in_holding(to) and Folder.exists(_, to) returned false
}

// On NFS, this move is a link and then a removal, which takes whatever was saved at the old name
// in between. So it never starts from a name that people save programs to.
claim before Folder.rename_new(_, from) { names.is_in_holding(from) }

// Every check is against the shop file that was read at the start.
claim before drop_folder.settle(_, in_shop) {
  any shop.parse returned parsed { identical(parsed, in_shop) }
}

// Checks each bend program that's dropped into a folder. One that passes gets a crowning file, and
// one that fails is moved to FOLDER/rejected with its reasons.
data Options {
  shop_file: cli.File,  // the machine, the tooling and the materials
  folder: cli.File,     // the folder to watch, with its subfolders
}

Options is cli.Cli { shop_file as "--shop FILE", folder as "FOLDER" }

// How long the program in hand has to be settled, after a signal.
const grace = 10s

fn serve(path: Path, take in_shop: Shop) -> u8 {
  top = Folder.open_to_edit(path) catch e { return io.report(2, "crownwatch: {e}") }

  // The system releases the lock however this process ends, so it's never left stale. A watcher
  // on a folder above takes it for a moment, to see whether it's free.
  _lock = top.lock(1s) catch e {
    if e.reason is not :busy { return io.report(2, "crownwatch: {e}") }
    return io.report(
      2,
      "crownwatch: {path.display()} is locked, perhaps because another watcher is using it",
    )
  }

  watcher.run(path, top, in_shop) catch e {
    // A signal also makes file calls fail, which isn't worth reporting.
    if tasks.is_canceled() { return 0 }
    return io.report(1, "crownwatch: can't go on watching: {watches.explain(e)}")
  }

  0
}

fn main() -> u8 {
  options = cli.read<Options>("crownwatch") catch e { return cli.report(e) }
  contents = io.read(options.shop_file.path()) catch e { return io.report(2, "crownwatch: {e}") }
  in_shop = shop.parse(contents) catch e {
    return io.report(2, "crownwatch: {options.shop_file}: {e}")
  }

  (exit_code, received) = sockets.until_signal([:int, :term, :hup], grace, () => {
    serve(options.folder.path(), in_shop)
  })

  if received is some(signal) { Signals.exit_with_signal(signal) }
  exit_code
}
