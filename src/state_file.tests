import file_details
import system { FakeDisk }
import ./config { Config }
import ./orders { config_with, given }
import ./startup { load_orders }

with Fs, Disk, FileInfo, FileControl = FakeDisk.new()

pub fn layout() -> Config { config_with(["09", "27", "18"]) }

pub fn before() -> Orders {
  given([(:close, ["18"]), (:wet, ["09", "27"]), (:use, ["27"])])
}

fn after() -> Orders { before().after(orders.order(4, :open, ["18"])) }

pub fn save(was: Orders, orders: Orders, path: Path = "state") -> Outcome {
  StateFile(path).save(was, orders)
}

// Each leads to mount/data/state.
pub table Route | path: Str {
  direct        | "mount/data/state"
  link          | "etc/link"
  two_links     | "etc/link-to-link"
  folder_link   | "etc/folder/state"
}

pub fn Route.make(self) -> Path {
  io.make_folders("mount/data")
  io.make_folders("etc")
  file_details.make_symlink("../mount/data/state", "etc/link")
  file_details.make_symlink("link", "etc/link-to-link")
  file_details.make_symlink("../mount/data", "etc/folder")
  io.sync("etc")
  system.any_path(@path)
}

test "whichever step of a save fails, the file has the new orders just when it says so" {
  was = each(Orders(), before())
  if was != Orders() { expect save(Orders(), was) is :saved }
  step = each(0..8)
  Fs.failing_changes = [step]
  outcome = save(was, after())
  expect outcome is not :in_doubt
  if step == 0 { expect outcome is :not_saved }
  Fs.failing_changes = []
  if each(false, true) { Disk.restart(each(0..10)) }
  expect load_orders("state", layout()) == if outcome is :saved { after() } else { was }
}

test "a refused order is taken back for good, though a second step fails too" {
  expect save(Orders(), before()) is :saved
  Fs.failing_changes = [each(0..8), each(0..8)]
  outcome = save(before(), after())
  expect outcome is not :in_doubt
  Fs.failing_changes = []
  if each(false, true) { Disk.restart(each(0..10)) }
  expect load_orders("state", layout()) == if outcome is :saved { after() } else { before() }
}

test "a refused order is taken back though the file can't be read just then" {
  expect save(Orders(), before()) is :saved
  expect save(before(), after()) is :saved
  Fs.read.answer_next(:failed(:other))
  expect StateFile("state").recover(encode(after()), before()) is :not_saved
  expect load_orders("state", layout()) == before()
}

// The old file reads back at once, but a power cut can still bring back the new one.
test "a file that's put back but can't be synced stays in doubt, until a save works" {
  var file = StateFile("state")
  expect file.save(Orders(), before()) is :saved
  Fs.syncs_before_failure = 1
  for _ in 0..2 {
    expect file.save(before(), after()) is :in_doubt
    expect holds("state", encode(before()))
  }

  Fs.syncs_before_failure = none
  Fs.failing_changes = [0]
  expect file.save(before(), after()) is :not_saved
  Fs.free_bytes = 0
  expect file.save(before(), after()) is :not_saved
  Disk.restart(each(0..10))
  expect load_orders("state", layout()) == before()
}

// The new file is in place but not synced, and there's no room to put the old one back.
test "an order that recovery finds saved outlasts a power cut, by any route to the file" {
  path = each(Route.all).make()
  expect StateFile(path).save(Orders(), before()) is :saved
  io.save(path, encode(after()), durable: false)
  Fs.free_bytes = 0
  expect StateFile(path).recover(encode(after()), before()) is :saved
  Disk.restart(each(0..10))
  expect load_orders(path, layout()) == after()
}

test "while the file holds an unanswered order, no other with its number is refused" {
  expect save(Orders(), after()) is :saved
  Fs.free_bytes = 0
  var file = StateFile { path: "state", is_in_doubt: true }
  padded = before().after(orders.Order { ..orders.order(4, :open, ["18"]), digits: 2 })
  expect file.save(before(), padded) is :in_doubt
  expect file.save(before(), after()) is :saved
}

type Gap = Int where 0 <= it <= 24
type Faults = List<Gap> where it.size <= 6
type Syncs = Int where 0 <= it <= 4
type Attempts = List<(Faults, Syncs?)> where it.size <= 3

// Any calls may fail, reads too, and the syncs may fail for good.
test "however often the disk defeats an order, it's never found after not_saved" (
  attempts: Attempts,
  power_cut: u8?,
) {
  var file = StateFile("state"), outcome = Outcome.not_saved
  expect file.save(Orders(), before()) is :saved
  for (faults, syncs) in attempts {
    Fs.failing_calls = faults.map(gap => Int(gap))
    Fs.syncs_before_failure = syncs.map(count => Int(count))
    outcome = file.save(before(), after())
    if outcome is :saved { break }
  }

  Fs.failing_calls = []
  Fs.syncs_before_failure = none
  if power_cut is some(seed) { Disk.restart(seed) }
  if outcome is not :in_doubt {
    expect holds("state", encode(after())) == (outcome is :saved)
  }
}
