// Saves on a thread of its own, so that a disk that has stalled holds up only the order.
// `cores.without_blocking` won't do, since under file limits a rename still blocks.
import cores
import ./orders { Orders }
import ./state_file { Outcome, StateFile }

// A crew starts a thread for each item that it's given. This item only says "go", since the thread
// can already read the file and the orders.
data Go {}

locked port SavingThread = cores.Crew<Go>

// A crew's work returns nothing, so the thread leaves its result here.
locked port Handback = Tray { put, get }

type Tray { held: (StateFile, Outcome)? = none }

fn Tray.put(edit self, take file: StateFile, outcome: Outcome) {
  claim @held == (old file, outcome)

  @held = (file, outcome)
}

fn Tray.get(self) -> (StateFile, Outcome)? {
  claim result == @held

  @held
}

// Returns when the save has ended. The caller has to be main's own task.
pub fn save_on_thread(edit file: StateFile, before: Orders, after: Orders) -> Outcome {
  claim before StateFile.save(given, earlier, later) {
    given == old file and identical(earlier, before) and identical(later, after)
  }

  // What's put in the tray came from the save, and what's returned came from the tray. That the
  // tray still holds what was put there is only tested, since the prover doesn't follow a port's
  // state from one thread to another. It does follow the results of `cores.map`, but that may run
  // the save on the caller's thread, where a stall would hold up the samples and the polls.
  claim before Tray.put(_, put_file, outcome) {
    any StateFile.save(saved_file, _, _) returned found {
      saved_file == put_file and found == outcome
    }
  }

  claim Tray.get returned some((file, result)) or StateFile.save returned result

  with SavingThread = cores.Crew<Go>.new(1), Handback = Tray {} {
    _ = cores.with_threads(
      SavingThread,
      () => SavingThread.start(Go {}),
      _ => {
        var threads_copy = copy file
        outcome = threads_copy.save(before, after)
        Handback.put(threads_copy, outcome)
      },
    )

    // If the system has no thread to spare, it's better to risk a stall than to refuse the order.
    (updated, outcome) = Handback.get() else return file.save(before, after)
    file = updated
    outcome
  }
}
