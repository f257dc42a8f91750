import system { FakeDisk }

with Fs, Disk, FileInfo, FileControl = FakeDisk.new()

fn lawn_in(contents: [u8]) -> Lawn { Lawn.new(Plan.decode(contents)) }

const last_week = `{"bag_size": 9, "map": ["H..", "..."], "routes": ["EESWWN"]}`

// A new slope spoils the route, a smaller bag rewords the map, and a walk leaves it as it was.
const changes: List<Text> = [
  `{"bag_size": 9, "map": ["H.5", "..."], "routes": ["EESWWN"]}`,
  `{"bag_size": 8, "map": ["H..", "..."], "routes": ["EESWWN"]}`,
  `{"bag_size": 9, "map": ["H..", "..."], "routes": ["EESWWN"], "walk": "E"}`,
]

// A save makes fewer changes to the disk than this, which the first test checks.
const disk_changes = 16

fn save_last_week() {
  io.make_folders("front")
  save("front", lawn_in(last_week))
}

fn has_no_map() -> Bool { not Fs.files.has("front/numbered-map.txt") }

fn has_map_of(lawn: Lawn) -> Bool {
  not has_no_map() and Fs.files["front/numbered-map.txt"] == lawn.numbered_map()
}

fn has_no_wrong_map() -> Bool {
  has_no_map() or has_map_of(lawn_in(Fs.files["front/lawn.json"]))
}

test "after a crash at any moment, the map is right for lawn.json, or there's none" {
  save_last_week()
  lawn = lawn_in(changes[each(0..changes.size)])
  moment = each(0..=disk_changes)
  Disk.power_loss_after = moment
  save("front", lawn) catch _ { expect moment < disk_changes }

  // This is what a kill would leave.
  expect has_no_wrong_map()
  Disk.restart(each(0..10))
  expect has_no_wrong_map()
}

test "after one or two disk errors, a map that's left is right, or she's told" {
  save_last_week()
  lawn = lawn_in(changes[each(0..changes.size)])
  was_right = has_map_of(lawn)
  Fs.failing_changes = [each(0..disk_changes), each(0..disk_changes)]
  var is_told = false
  save("front", lawn) catch e { is_told = "{e}".contains("map may be out of date") }

  expect is_told or (has_no_wrong_map() and (has_no_map() or has_map_of(lawn)))
  if was_right { expect has_map_of(lawn) and not is_told }

  Fs.failing_changes = []
  Disk.restart(0)
  expect is_told or has_no_wrong_map()
  save("front", lawn)
  expect has_map_of(lawn)
}

test "if nothing can be written, the old map stays just if it's right for what she has drawn" {
  save_last_week()
  lawn = lawn_in(changes[each(0..changes.size)])
  was_right = has_map_of(lawn)
  Fs.max_file_size = 0
  expect save("front", lawn) fails _
  expect if was_right { has_map_of(lawn) } else { has_no_map() }
}
