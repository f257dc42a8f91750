// Whole runs of the real main on a simulated machine, which can be killed or lose its power.
import io
import random
import server/scenarios { read_file, run_command, wait, write_file }
import ./main
import ./test_helpers/front { saved_map_path, saved_plan_path }
import ./test_helpers/keyboard { any_move, app_on, typed }
import ./test_helpers/lawns { drawn, steps }
import ./test_helpers/obstacles { put_up }
import ./test_helpers/windows {
  files_of, open_front_lawn, open_lawn, open_lawn_with, quit_after, saved_files, saved_map,
  saved_plan, screen, shows, type_into_both,
}

test "a change is saved within a second, with no need to quit" with scenarios {
  scenarios.run(main.main, autostart: false, () => {
    first = open_lawn()
    first.type_text(">")
    expect shows(first, "70 squares")
    wait(1s)
    scenarios.power_loss()
    expect shows(open_lawn(), "70 squares")
  })
}

test "a route that's kept is on the numbered map after a power cut" with scenarios {
  scenarios.run(main.main, autostart: false, () => {
    first = open_lawn_with(`{"bag_size": 2, "map": ["H.."]}`)
    first.type_text("2f\rk")
    expect shows(first, "Kept as Route 1")
    wait(1s)
    scenarios.power_loss()
    expect saved_map()?.contains("column 2, row 1, and cut east 1.") == true

    again = open_lawn()
    again.type_text("3")
    expect shows(again, "> Route 1")
  })
}

test "the paper is still sideways when she reopens the lawn" with scenarios {
  scenarios.run(main.main, autostart: false, () => {
    first = open_lawn_with(`{"bag_size": 2, "map": ["H.."], "routes": ["EEWW"]}`)
    expect quit_after(first, "3p") == 0

    again = open_lawn()
    again.type_text("3")
    expect shows(again, "Paper: sideways, 1 page")
  })
}

test "a reversed route is still reversed when she reopens the lawn" with scenarios {
  scenarios.run(main.main, autostart: false, () => {
    first = open_lawn_with(
      `{"bag_size": 5, "map": ["H..", "...", "..."], "walk": "ESWNEESS",`
        + ` "routes": ["ESWNEESS", "SENWSSEE"]}`
    )
    expect quit_after(first, "3r") == 0
    expect saved_plan().kept.map(kept => kept.value) == [steps("SENWEESS"), steps("SENWSSEE")]
    expect saved_plan().walk.value == steps("ESWNEESS")
    expect saved_map()?.starts_with("Route 2, page 1") == true

    again = open_lawn()
    again.type_text("3")
    expect shows(again, "1:11")
  })
}

test "a slope that the heap stood on all week is still a slope" with scenarios {
  scenarios.run(main.main, autostart: false, () => {
    write_file(saved_plan_path, `{"bag_size": 10, "map": ["H5.", ".5."]}`)
    for keys in ["→h", "←h"] { expect quit_after(open_lawn(), keys) == 0 }

    expect saved_plan().grounds.value == drawn(["H-.", ".-."], bag_size: 10)
  })
}

// No time passes in a simulated suggestion, so the power fails before any timer is due.
test "a kept route isn't lost if she gives up on a slow suggestion" with scenarios {
  scenarios.run(main.main, autostart: false, () => {
    first = open_lawn_with(`{"bag_size": 2, "map": ["H.."]}`)
    wait(1s)
    first.type_text(typed("2→kf"))
    wait(100ms)
    expect screen(first).contains("Suggested finish")
    scenarios.power_loss()

    again = open_lawn()
    again.type_text("3")
    expect shows(again, "> Route 1")
  })
}

test "whatever she has done is on the disk before she waits for a suggestion, or within a second" (
  seed: u64,
) with scenarios {
  scenarios.run(main.main, autostart: false, () => {
    var rng = random.new(seed)
    var model = app_on(drawn(["..>.", ".H#.", "..<."], bag_size: 3))
    program = open_lawn_with(model.lawn.plan.encode())
    wait(1s)
    for _ in 0..8 {
      var keys = ""
      for _ in 0..3 { keys.add(any_move(edit rng)) }

      // Enter closes any list that's open, and takes any suggestion that's on show.
      asks_for_finish = rng.below(2) == 0
      if asks_for_finish { keys.add("\r2\rf") }
      type_into_both(edit model, program, keys)
      wait(if asks_for_finish { 100ms } else { 1s })
      expect saved_files() == files_of(model)
    }
  })
}

test "a save that fails is tried again, with no further change" with scenarios {
  scenarios.run(main.main, autostart: false, () => {
    first = open_lawn()
    expect shows(first, "60 squares")
    wait(1s)
    scenarios.main_host().edit_disk(disk => disk.free_bytes = 0)
    first.type_text(">")
    expect shows(first, "Not saved")

    scenarios.main_host().edit_disk(disk => disk.free_bytes = 1_000_000)
    wait(1s)
    expect not screen(first).contains("Not saved")
    scenarios.power_loss()
    expect shows(open_lawn(), "70 squares")
  })
}

// The kept route goes south from the top right square, where these keys forbid that.
const json_with_route = `{"bag_size": 10, "map": ["H..", "..."], "routes": ["EESWWN"]}`
const draw_slope = "→→s\r"

fn is_slope_saved() -> Bool { read_file(saved_plan_path)?.contains("H.5") == true }

test "a map that can't be saved isn't left to send the helper down a slope" with scenarios {
  scenarios.run(main.main, autostart: false, () => {
    program = open_front_lawn(json_with_route)

    // There's room for lawn.json alone. While the old files are open, their space isn't freed.
    _old_files = (io.open(saved_plan_path), io.open(saved_map_path))
    room = saved_plan().encode().size
    scenarios.main_host().edit_disk(disk => disk.free_bytes = room)
    program.type_text(typed(draw_slope))
    expect shows(program, "Not saved") and not screen(program).contains("out of date")
    expect is_slope_saved() and saved_map() is none

    scenarios.main_host().edit_disk(disk => disk.free_bytes = 1_000_000)
    wait(1s)
    expect saved_map() == "There's no kept route that fits the grounds.\n"
  })
}

test "she's told of an old map that can't be removed, and her lawn is still saved" with scenarios {
  scenarios.run(main.main, autostart: false, () => {
    program = open_front_lawn(json_with_route)
    put_up(:denied_map)
    program.type_text(typed(draw_slope))
    expect shows(program, "map may be out of date") and is_slope_saved()

    expect quit_after(program, "", patience: 1s) == 1
    expect program.terminal_output().lines().last()?.contains("map may be out of date") == true
  })
}

test "a second copy can't open the same lawn" with scenarios {
  scenarios.run(main.main, autostart: false, () => {
    first = open_lawn()
    expect shows(first, "60 squares")
    second = open_lawn()
    first.type_text("+")
    expect second.wait_for_exit(1s) == 1 and shows(second, "already open")
    expect quit_after(first, "", patience: 1s) == 0 and shows(open_lawn(), "61 squares")
  })
}

test "whatever fails during a save, the lawn opens again and its map matches" with scenarios {
  scenarios.run(main.main, autostart: false, () => {
    write_file(saved_plan_path, `{"bag_size": 2, "map": ["H.."], "routes": ["EEWW"]}`)
    write_file(saved_map_path, "Route 1")

    // The smaller bag spoils the route.
    simulate(() => { _ = quit_after(open_lawn(), "-") })

    again = open_lawn()
    expect shows(again, "Bag holds")
    was_saved = screen(again).contains("1 square")
    expect quit_after(again, "") == 0
    expect read_file(saved_plan_path)?.contains("EEWW") == true
    expect saved_map()?.starts_with("Route 1, page 1 of 1\n\nRoute 1, chosen") == not was_saved
  })
}

test "she's told if the walk in a file that she has edited doesn't fit" with scenarios {
  scenarios.run(main.main, autostart: false, () => {
    program = open_lawn_with(`{"bag_size": 9, "map": ["H.#.."], "walk": "EEEE"}`)
    expect shows(program, "cut back")
  })
}

test "a walk that's cut back on opening is saved that way, and can't be undone" with scenarios {
  scenarios.run(main.main, autostart: false, () => {
    program = open_lawn_with(`{"bag_size": 8, "map": ["H.#.", "...."], "walk": "EEESWWWN"}`)
    expect shows(program, "Your walk was cut back to what fits.")
    program.type_text("u")
    expect shows(program, "There's nothing to undo.")
    expect quit_after(program, "") == 0 and saved_plan().walk.value == steps("E")
  })
}

test "it needs just one folder, and leaves an ordinary file alone" with scenarios {
  scenarios.run(main.main, autostart: false, () => {
    write_file("notes.txt", "shopping list")
    (arguments, exit_code, message) = each(
      ("", 2, "too few arguments"),
      ("front back", 2, "too many arguments"),
      ("notes.txt", 1, "it isn't a folder"),
    )
    ended = run_command(arguments)
    expect ended.exit_code == exit_code and ended.stderr.contains(message) and ended.stdout == ""
    expect read_file("notes.txt") == "shopping list"
  })
}
