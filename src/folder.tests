import system { FakeDisk }
import ./test_helpers/front { saved_map_path, saved_plan_path }

with Fs, Disk, FileInfo, FileControl = FakeDisk.new()

fn lawn_in(contents: [u8]) -> Lawn { Lawn.new(Plan.decode(contents)) }

const last_week = `{"bag_size": 9, "map": ["H..", "..."], "routes": ["EESWWN"]}`

// A new slope spoils the route, a smaller bag rewords the map, and a walk leaves it as it was.
const changes: List<Text> = [
  `{"bag_size": 9, "map": ["H.5", "..."], "routes": ["EESWWN"]}`,
  `{"bag_size": 8, "map": ["H..", "..."], "routes": ["EESWWN"]}`,
  `{"bag_size": 9, "map": ["H..", "..."], "routes": ["EESWWN"], "walk": "E"}`,
]

// A save makes fewer changes to the disk than this, which the first test checks.
const disk_changes = 16

fn save_last_week() -> Memory {
  io.make_folders("front")
  var memory = load("front").1
  save("front", lawn_in(last_week), edit memory)
  memory
}

fn has_no_map() -> Bool { not Fs.files.has(saved_map_path) }

fn has_map_of(lawn: Lawn) -> Bool {
  not has_no_map() and Fs.files[saved_map_path] == lawn.numbered_map()
}

fn has_no_wrong_map() -> Bool {
  has_no_map() or has_map_of(lawn_in(Fs.files[saved_plan_path]))
}

test "after a crash at any moment, the map is right for lawn.json, or there's none" {
  var memory = save_last_week()
  lawn = lawn_in(changes[each(0..changes.size)])
  moment = each(0..=disk_changes)
  Disk.power_loss_after = moment
  save("front", lawn, edit memory) catch _ { expect moment < disk_changes }

  // This is what a kill would leave.
  expect has_no_wrong_map()
  Disk.restart(each(0..10))
  expect has_no_wrong_map()
}

test "after one or two disk errors, a map that's left is right, or she's told" {
  var memory = save_last_week()
  lawn = lawn_in(changes[each(0..changes.size)])
  was_right = has_map_of(lawn)
  Fs.failing_changes = [each(0..disk_changes), each(0..disk_changes)]
  var is_told = false
  save("front", lawn, edit memory) catch e { is_told = "{e}".contains("map may be out of date") }

  expect is_told or (has_no_wrong_map() and (has_no_map() or has_map_of(lawn)))
  if was_right { expect has_map_of(lawn) and not is_told }

  Fs.failing_changes = []
  Disk.restart(0)
  expect is_told or has_no_wrong_map()
  save("front", lawn, edit memory)
  expect has_map_of(lawn)
}

test "if nothing can be written, the old map stays just if it's right for what she has drawn" {
  var memory = save_last_week()
  lawn = lawn_in(changes[each(0..changes.size)])
  was_right = has_map_of(lawn)
  Fs.max_file_size = 0
  expect save("front", lawn, edit memory) fails _
  expect if was_right { has_map_of(lawn) } else { has_no_map() }
}

test "a write that fails, but may have gone through, isn't taken for a change made elsewhere" {
  var memory = save_last_week()
  for change in changes[..2] {
    Fs.failing_changes = [each(0..disk_changes)]
    save("front", lawn_in(change), edit memory) catch e { expect not "{e}".contains("elsewhere") }
  }

  Fs.failing_changes = []
  save("front", lawn_in(last_week), edit memory)
  expect has_map_of(lawn_in(last_week))
}

test "only the lawn that was last read or written may be saved over, however it's laid out" {
  var memory = save_last_week()
  save("front", lawn_in(changes[0]), edit memory)
  Fs.write_file(saved_plan_path, last_week)
  expect save("front", lawn_in(changes[1]), edit memory) fails _
  expect Fs.files[saved_plan_path] == last_week

  Fs.write_file(saved_plan_path, changes[0])
  save("front", lawn_in(changes[1]), edit memory)
}

test "it's no failure if the very same change was made elsewhere" {
  var memory = save_last_week()
  Fs.write_file(saved_plan_path, changes[0])
  save("front", lawn_in(changes[0]), edit memory)
  expect has_map_of(lawn_in(changes[0]))
}

test "a new lawn isn't saved over one that has appeared since it was started" {
  io.make_folders("front")
  var memory = load("front").1
  Fs.write_file(saved_plan_path, last_week)
  expect save("front", lawn_in(changes[0]), edit memory) fails _
  expect Fs.files[saved_plan_path] == last_week and has_no_map()
}

test "a lawn that can't be read is left alone, and so is its map" {
  var memory = save_last_week()
  Fs.denied = [saved_plan_path]
  expect save("front", lawn_in(changes[0]), edit memory) fails NotSaved {
    may_leave_old_map: true,
    ..,
  }

  expect has_map_of(lawn_in(last_week))
}

test "once a save that failed has been tried again, it survives a power cut" {
  var memory = save_last_week()
  lawn = lawn_in(changes[each(0..changes.size)])
  Fs.failing_changes = [each(0..disk_changes)]
  save("front", lawn, edit memory) catch _ { save("front", lawn, edit memory) }
  Disk.restart(each(0..10))
  expect Fs.files[saved_plan_path] == lawn.plan.encode() and has_map_of(lawn)
}
