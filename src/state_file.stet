// Saves the tower's orders, and recovers from a save that fails.
import file_details
import io
import ./orders { Orders }
import ./state_format { encode }

// After `not_saved` the file has the old orders. After `in_doubt` a restart may find either.
pub type Outcome = saved | not_saved | in_doubt

// Reading the file can't end a doubt, since a power cut may undo what's read.
pub type StateFile { pub readonly path: Path, is_in_doubt: Bool = false }

pub fn StateFile.new(path: Path) -> StateFile { StateFile { path } }

// Saves the orders `after`, in place of `before`. It blocks its thread for as long as the disk
// takes.
pub fn StateFile.save(edit self, before: Orders, after: Orders) -> Outcome {
  claim if result is :saved {
    (any io.save(saved_at, contents, durable) returned _ {
      saved_at == @path and durable and contents == encode(after)
    })
      or any StateFile.recover(file, contents, _) returned :saved {
        file.path == @path and contents == encode(after)
      }
  }

  claim if result is :not_saved {
    any StateFile.recover(file, contents, earlier) returned :not_saved {
      file == old self and contents == encode(after) and identical(earlier, before)
    }
  }

  claim @path == old @path and @is_in_doubt == (result is :in_doubt)

  encoded = encode(after)
  io.save(@path, encoded) catch e {
    Log.line("can't save an order: {e}")
    outcome = as_cleanup(() => @recover(encoded, before)) catch failure {
      Log.line("can't recover the state file: {failure}")
      Outcome.in_doubt
    }

    @is_in_doubt = outcome is :in_doubt
    return outcome
  }

  @is_in_doubt = false
  :saved
}

spec fn was_synced(path: Path) -> Bool {
  io.sync(path) returned _ and any file_details.resolve_link(given) returned file {
    given == path and io.sync_parent(file) returned _
  }
}

// A save can fail at its last sync, with the new file already in place, and a restart would then
// carry out an order that was refused. So this puts the old file back. If it can't, it syncs the
// new one, and the order is then saved after all.
fn StateFile.recover(self, encoded: [u8], before: Orders) -> Outcome {
  claim if succeeds and result is :saved {
    was_synced(@path) and last holds(@path, encoded) returned true
  }

  // The old orders have been saved again, or synced and read back, or else the file was seen not to
  // hold the new ones. That sight needs a sync too, if anything was written first.
  claim if succeeds and result is :not_saved {
    (any io.save(saved_at, contents, durable) returned _ {
      saved_at == @path and durable and contents == encode(before)
    })
      or (was_synced(@path) and last holds(@path, encode(before)) returned true)
      or (not @is_in_doubt
        and last holds(@path, encoded) returned false
        and (was_synced(@path) or io.save never called))
  }

  may_be_in_place = @is_in_doubt or (holds(@path, encoded) catch _ { true })
  if not may_be_in_place { return :not_saved }
  if @put_back(before) { return :not_saved }

  // If syncs still fail, it's better that a power cut should damage the file, which is noticed.
  io.save(@path, encode(before), durable: false) catch e {
    Log.line("can't put the state file back: {e}")
  }

  // Whichever file is now in place decides the outcome, once it's synced.
  sync(@path)
  if holds(@path, encoded) { return :saved }

  // After a doubt it may be neither, but one with an earlier order that went unanswered.
  is_old_file = not @is_in_doubt or holds(@path, encode(before))
  if is_old_file { :not_saved } else { :in_doubt }
}

// Returns whether those orders were saved and synced.
fn StateFile.put_back(self, before: Orders) -> Bool {
  io.save(@path, encode(before)) catch _ { return false }
  true
}

fn holds(path: Path, contents: [u8]) -> Bool {
  found = io.read(path) catch io.Error { reason: :missing, .. } { return false }
  found == contents
}

pub fn sync(path: Path) {
  io.sync(path)
  io.sync_parent(file_details.resolve_link(path))
}
