// Whole runs of the real main on a simulated machine, which can be killed or lose its power.
import io
import random
import server/scenarios { HostProcess, read_file, run_command, wait, write_file }
import ./main
import ./test_helpers/keyboard { any_move, app_on, press, typed }
import ./test_helpers/lawns { drawn, steps }
import ./test_helpers/windows { open_lawn, quit_after, saved_plan, screen, shows }

test "a change is saved within a second, with no need to quit" with scenarios {
  scenarios.run(main.main, autostart: false, () => {
    first = open_lawn()
    first.type_text(">")
    expect shows(first, "70 squares")
    wait(1s)
    scenarios.power_loss()
    expect shows(open_lawn(), "70 squares")
  })
}

test "a route that's kept is on the numbered map after a power cut" with scenarios {
  scenarios.run(main.main, autostart: false, () => {
    write_file("front/lawn.json", `{"bag_size": 2, "map": ["H.."]}`)
    first = open_lawn()
    first.type_text("2f\rk")
    expect shows(first, "Kept as Route 1")
    wait(1s)
    scenarios.power_loss()
    expect read_file("front/numbered-map.txt")?.contains("column 2, row 1, and cut east 1.") == true

    again = open_lawn()
    again.type_text("3")
    expect shows(again, "> Route 1")
  })
}

test "the paper is still sideways when she reopens the lawn" with scenarios {
  scenarios.run(main.main, autostart: false, () => {
    write_file("front/lawn.json", `{"bag_size": 2, "map": ["H.."], "routes": ["EEWW"]}`)
    first = open_lawn()
    first.type_text("3pq")
    expect first.wait_for_exit(1m) == 0

    again = open_lawn()
    again.type_text("3")
    expect shows(again, "Paper: sideways, 1 page")
  })
}

test "a reversed route is still reversed when she reopens the lawn" with scenarios {
  scenarios.run(main.main, autostart: false, () => {
    write_file(
      "front/lawn.json",
      `{"bag_size": 5, "map": ["H..", "...", "..."], "walk": "ESWNEESS",`
        + ` "routes": ["ESWNEESS", "SENWSSEE"]}`,
    )
    first = open_lawn()
    first.type_text("3rq")
    expect first.wait_for_exit(1m) == 0
    expect saved_plan().kept.map(kept => kept.value) == [steps("SENWEESS"), steps("SENWSSEE")]
    expect saved_plan().walk.value == steps("ESWNEESS")
    expect read_file("front/numbered-map.txt")?.starts_with("Route 2, page 1") == true

    again = open_lawn()
    again.type_text("3")
    expect shows(again, "1:11")
  })
}

test "a slope that the heap stood on all week is still a slope" with scenarios {
  scenarios.run(main.main, autostart: false, () => {
    write_file("front/lawn.json", `{"bag_size": 10, "map": ["H5.", ".5."]}`)
    for keys in ["→hq", "←hq"] {
      program = open_lawn()
      program.type_text(typed(keys))
      expect program.wait_for_exit(1m) == 0
    }

    expect saved_plan().grounds.value == drawn(["H-.", ".-."], bag_size: 10)
  })
}

// No time passes in a simulated suggestion, so the power fails before any timer is due.
test "a kept route isn't lost if she gives up on a slow suggestion" with scenarios {
  scenarios.run(main.main, autostart: false, () => {
    write_file("front/lawn.json", `{"bag_size": 2, "map": ["H.."]}`)
    first = open_lawn()
    wait(1s)
    first.type_text(typed("2→kf"))
    wait(100ms)
    expect screen(first).contains("Suggested finish")
    scenarios.power_loss()

    again = open_lawn()
    again.type_text("3")
    expect shows(again, "> Route 1")
  })
}

test "whatever she has done is on the disk before she waits for a suggestion, or within a second" (
  seed: u64,
) with scenarios {
  scenarios.run(main.main, autostart: false, () => {
    var rng = random.new(seed)
    var model = app_on(drawn(["..>.", ".H#.", "..<."], bag_size: 3))
    write_file("front/lawn.json", model.lawn.plan.encode())
    program = open_lawn()
    wait(1s)
    for _ in 0..8 {
      var keys = ""
      for _ in 0..3 { keys.add(any_move(edit rng)) }

      // Enter closes any list that's open, and takes any suggestion that's on show.
      asks_for_finish = rng.below(2) == 0
      if asks_for_finish { keys.add("\r2\rf") }
      _ = press(edit model, keys)
      program.type_text(typed(keys))
      wait(if asks_for_finish { 100ms } else { 1s })
      expect read_file("front/lawn.json") == model.lawn.plan.encode()
      expect read_file("front/numbered-map.txt") == model.lawn.numbered_map()
    }
  })
}

test "a save that fails is tried again, with no further change" with scenarios {
  scenarios.run(main.main, autostart: false, () => {
    first = open_lawn()
    expect shows(first, "60 squares")
    wait(1s)
    scenarios.main_host().edit_disk(disk => disk.free_bytes = 0)
    first.type_text(">")
    expect shows(first, "Not saved")

    scenarios.main_host().edit_disk(disk => disk.free_bytes = 1_000_000)
    wait(1s)
    expect not screen(first).contains("Not saved")
    scenarios.power_loss()
    expect shows(open_lawn(), "70 squares")
  })
}

// The kept route goes south from the top right square, where these keys forbid that.
const lawn_with_route = `{"bag_size": 10, "map": ["H..", "..."], "routes": ["EESWWN"]}`
const draw_slope = "→→s\r"

fn open_with_map_saved() -> HostProcess {
  write_file("front/lawn.json", lawn_with_route)
  program = open_lawn()
  wait(1s)
  expect read_file("front/numbered-map.txt")?.starts_with("Route 1") == true
  program
}

fn is_slope_saved() -> Bool { read_file("front/lawn.json")?.contains("H.5") == true }

test "a map that can't be saved isn't left to send the helper down a slope" with scenarios {
  scenarios.run(main.main, autostart: false, () => {
    program = open_with_map_saved()

    // There's room for lawn.json alone. While the old files are open, their space isn't freed.
    _old_files = (io.open("front/lawn.json"), io.open("front/numbered-map.txt"))
    room = saved_plan().encode().size
    scenarios.main_host().edit_disk(disk => disk.free_bytes = room)
    program.type_text(typed(draw_slope))
    expect shows(program, "Not saved") and not screen(program).contains("out of date")
    expect is_slope_saved() and read_file("front/numbered-map.txt") is none

    scenarios.main_host().edit_disk(disk => disk.free_bytes = 1_000_000)
    wait(1s)
    expect read_file("front/numbered-map.txt") == "There's no kept route that fits the grounds.\n"
  })
}

test "she's told of an old map that can't be removed, and her lawn is still saved" with scenarios {
  scenarios.run(main.main, autostart: false, () => {
    program = open_with_map_saved()
    scenarios.main_host().edit_disk(disk => disk.denied = ["front/numbered-map.txt"])
    program.type_text(typed(draw_slope))
    expect shows(program, "map may be out of date") and is_slope_saved()

    program.type_text("q")
    expect program.wait_for_exit(1s) == 1
    expect program.terminal_output().lines().last()?.contains("map may be out of date") == true
  })
}

test "a second copy can't open the same lawn" with scenarios {
  scenarios.run(main.main, autostart: false, () => {
    first = open_lawn()
    expect shows(first, "60 squares")
    second = open_lawn()
    first.type_text("+")
    expect second.wait_for_exit(1s) == 1 and shows(second, "already open")
    first.type_text("q")
    expect first.wait_for_exit(1s) == 0 and shows(open_lawn(), "61 squares")
  })
}

test "whatever fails during a save, the lawn opens again and its map matches" with scenarios {
  scenarios.run(main.main, autostart: false, () => {
    write_file("front/lawn.json", `{"bag_size": 2, "map": ["H.."], "routes": ["EEWW"]}`)
    write_file("front/numbered-map.txt", "Route 1")

    // The smaller bag spoils the route.
    simulate(() => {
      program = open_lawn()
      program.type_text("-q")
      _ = program.wait_for_exit(1m)
    })

    again = open_lawn()
    expect shows(again, "Bag holds")
    was_saved = screen(again).contains("1 square")
    again.type_text("q")
    expect again.wait_for_exit(1m) == 0
    expect read_file("front/lawn.json")?.contains("EEWW") == true
    expect read_file("front/numbered-map.txt")
        ?.starts_with("Route 1, page 1 of 1\n\nRoute 1, chosen")
      == not was_saved
  })
}

test "she's told if the walk in a file that she has edited doesn't fit" with scenarios {
  scenarios.run(main.main, autostart: false, () => {
    write_file("front/lawn.json", `{"bag_size": 9, "map": ["H.#.."], "walk": "EEEE"}`)
    expect shows(open_lawn(), "cut back")
  })
}

test "a walk that's cut back on opening is saved that way, and can't be undone" with scenarios {
  scenarios.run(main.main, autostart: false, () => {
    write_file("front/lawn.json", `{"bag_size": 8, "map": ["H.#.", "...."], "walk": "EEESWWWN"}`)
    program = open_lawn()
    expect shows(program, "Your walk was cut back to what fits.")
    program.type_text("u")
    expect shows(program, "There's nothing to undo.")
    expect quit_after(program, "") == 0 and saved_plan().walk.value == steps("E")
  })
}

test "it needs just one folder, and leaves an ordinary file alone" with scenarios {
  scenarios.run(main.main, autostart: false, () => {
    write_file("notes.txt", "shopping list")
    (arguments, exit_code, message) = each(
      ("", 2, "too few arguments"),
      ("front back", 2, "too many arguments"),
      ("notes.txt", 1, "it isn't a folder"),
    )
    ended = run_command(arguments)
    expect ended.exit_code == exit_code and ended.stderr.contains(message) and ended.stdout == ""
    expect read_file("notes.txt") == "shopping list"
  })
}
