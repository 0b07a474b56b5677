// Keeps the tower's orders across restarts. The file is one line: a checksum, and then JSON.
import crc
import io
import json
import ./config { Config }
import ./orders { Orders }

pub type Unusable = unreadable(io.Error) | damaged | misfit

pub Unusable is Shown {
  fn text(self) -> LogLine {
    match self {
      :unreadable(error) => "can't read the state file: {error}"
      :damaged => "the state file is damaged"
      :misfit =>
        "the state file has a runway that the config lacks, or a wet one with no wet limits"
    }
  }
}

// Without the checksum, one changed byte could open a closed runway and still be valid JSON.
fn with_checksum(body: [u8]) -> List<u8> { concat(["{crc.crc32c(0, body).hex(8)} ", body]) }

fn encode(orders: Orders) -> List<u8> { with_checksum("{json.encode(orders)}\n") }

fn decode(contents: [u8]) -> Orders? {
  body = try contents.cut(' ').1
  if with_checksum(body) != contents { return none }
  json.try_decode<Orders>(try body.utf8())
}

pub fn load(path: Path, config: Config) -> Orders {
  claim if succeeds { result.fit(config) }

  contents = io.read(path) catch e {
    if e.reason is :missing { return Orders() }
    fail Unusable.unreadable(e)
  }

  orders = decode(contents) else fail Unusable.damaged
  if not orders.fit(config) { fail Unusable.misfit }

  // The last run may have been killed before its last sync, and a repeat of that order gets an OK.
  sync(path) catch e { Log.line("can't sync the state file: {e}") }
  orders
}

// Returns whether `after` is safely on the disk. If it isn't, the file is left with `before`.
pub fn replace(path: Path, before: Orders, after: Orders) -> Bool {
  claim if result {
    (any io.save(saved_at, contents, durable) returned _ {
      saved_at == path and durable and contents == encode(after)
    })
      or any settle(settled_at, contents, _) returned true {
        settled_at == path and contents == encode(after)
      }
  }

  encoded = encode(after)
  io.save(path, encoded) catch e {
    Log.line("can't save an order: {e}")
    return as_cleanup(() => settle(path, encoded, before)) catch failure {
      Log.line("the state file may hold a refused order: {failure}")
      false
    }
  }

  true
}

// A save can fail at its last sync, with the new file already in place, and a restart would then
// carry out an order that was refused. So this puts the old file back. If it can't, it syncs the
// new one and returns true, since the order is then saved after all.
fn settle(path: Path, encoded: [u8], before: Orders) -> Bool {
  claim if succeeds and result {
    io.sync(path) returned _
      and io.sync_parent(path) returned _
      and last holds(path, encoded) returned true
  }

  may_be_in_place = holds(path, encoded) catch _ { true }
  if not may_be_in_place { return false }
  io.save(path, encode(before)) catch _ {
    // If syncs still fail, it's better that a power cut should damage the file, which is noticed.
    io.save(path, encode(before), durable: false) catch e {
      Log.line("can't put the state file back: {e}")
    }

    sync(path)
    return holds(path, encoded)
  }

  false
}

fn holds(path: Path, contents: [u8]) -> Bool {
  found = io.read(path) catch io.Error { reason: :missing, .. } { return false }
  found == contents
}

fn sync(path: Path) {
  io.sync(path)
  io.sync_parent(path)
}
