import system { FakeDisk }
import ./orders { config_with }
import ./state_file { Route, before, layout, save }

with Fs, Disk, FileInfo, FileControl = FakeDisk.new()

test "a missing file means no orders, and isn't created" {
  expect load_orders("state", layout()) == Orders() and Fs.files.is_empty()
}

test "a file from the first version that saved orders opens" {
  Fs.files["state"] = concat([
    `16c1f507 {"closed":["18"],"wet":["09","27"],"in_use":"27",`,
    `"last":{"number":3,"digits":1,"verb":"use","runways":["27"]}}`,
    "\n",
  ])
  expect load_orders("state", layout()) == before()
}

test "a file that can't be used isn't taken for a missing one" {
  expect save(Orders(), before()) is :saved
  expect load_orders("state", config_with(["09", "27"])) fails :misfit
  Fs.files["state"] = []
  expect load_orders("state", layout()) fails :damaged
  Fs.denied = ["state"]
  expect load_orders("state", layout()) fails :unreadable(_)
}

// The file's folder may go, or one above it, or the right to look in either.
type Outage = moved | replaced_by_file | replaced_by_dead_link | denied

test "however the saved orders get out of reach, a restart doesn't go ahead without them" {
  path = each(Route.all).make()
  expect load_orders(path, layout()) == Orders()
  expect save(Orders(), before(), path) is :saved
  expect load_orders(path, layout()) == before()

  folder: Path = if each(true, false) { "mount" } else { "mount/data" }
  outage = each(Outage.all)
  if outage is not :denied { io.rename(folder, "away") }
  match outage {
    :moved => {}
    :replaced_by_file => io.save(folder, "")
    :replaced_by_dead_link => file_details.make_symlink("nowhere", folder)
    :denied => file_details.chmod(folder, 0)
  }

  expect load_orders(path, layout()) fails _
}
