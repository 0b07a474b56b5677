// Reads the orders that earlier runs saved, or says why the server mustn't start.
import file_details
import io
import unix { FileInfo }
import ./config { Config }
import ./orders { Orders }
import ./state_file
import ./state_format { decode }

pub type Unusable = no_folder | unreadable(io.Error) | damaged | misfit

pub Unusable is Shown {
  fn text(self) -> LogLine {
    match self {
      :no_folder => "the state file's folder is missing, or can't be reached"
      :unreadable(error) => "can't read the state file: {error}"
      :damaged => "the state file is damaged"
      :misfit =>
        "the state file has a runway that the config lacks, or a wet one with no wet limits"
    }
  }
}

pub fn load_orders(path: Path, config: Config) -> Orders {
  claim if succeeds { result.fit(config) }

  // This comes first, or a disk that arrived just after the read would pass for a first start.
  had_folder = has_folder(path)
  contents = io.read(path) catch e {
    if e.reason is not :missing { fail Unusable.unreadable(e) }
    if not had_folder { fail Unusable.no_folder }
    Log.line("there's no state file yet, so no orders are in effect")
    return Orders()
  }

  orders = decode(contents) else fail Unusable.damaged
  if not orders.fit(config) { fail Unusable.misfit }

  // The last run may have been killed before its last sync, and a repeat of that order gets an OK.
  state_file.sync(path) catch e { Log.line("can't sync the state file: {e}") }
  orders
}

// Whether there's a folder where a save would put the file. A link that leads into a missing one is
// `denied`, like any other that a save can't follow.
fn has_folder(path: Path) -> Bool {
  file = file_details.resolve_link(path) catch _ { return false }
  FileInfo.open_parent(file, :read) is :ok(_)
}
