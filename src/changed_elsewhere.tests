// Something else changes the saved lawn while a window has it open.
import io
import server/scenarios { HostProcess, read_file, wait, write_file }
import ./helpers { steps }
import ./keyboard { typed }
import ./main
import ./windows {
  open_front_lawn, open_lawn, quit_after, restored_lawn, saved_files, saved_plan, screen,
}

fn is_warning(program: HostProcess) -> Bool {
  screen(program)
    .contains("Not saved: the lawn was changed elsewhere, and the map there may be out of date")
}

test "a new lawn under the old name isn't saved over" with scenarios {
  scenarios.run(main.main, autostart: false, () => {
    first = open_front_lawn()
    io.rename("front", "old")
    expect quit_after(open_lawn(), "2f\rk") == 0
    new_lawn = saved_files()

    first.type_text("3r")
    wait(1s)
    expect saved_files() == new_lawn and is_warning(first)
    expect quit_after(first, "") == 1 and first.terminal_output().contains(`"SEEENWWW"`)
    expect saved_files() == new_lawn
  })
}

test "of two windows on a copied folder, the one that changes it first keeps it" with scenarios {
  scenarios.run(main.main, autostart: false, () => {
    first = open_front_lawn()
    io.rename("front", "old")
    io.make_folders("front")
    for name in io.list_names("old") { io.copy_file("old/{name}", "front/{name}") }

    second = open_lawn()
    second.type_text(typed("2→↓k"))
    wait(1s)
    expect quit_after(first, "3r") == 1 and quit_after(second, "") == 0
    expect saved_plan().kept.map(kept => kept.value) == [steps("EEESWWWN"), steps("ES")]
  })
}

test "a restored lawn isn't saved over, and saving resumes once the old one is back"
    with scenarios {
  scenarios.run(main.main, autostart: false, () => {
    program = open_front_lawn()
    set_aside = read_file("front/lawn.json") else panic("it was opened")
    write_file("front/lawn.json", restored_lawn)
    restored = saved_files()
    program.type_text("+")
    wait(1s)
    expect saved_files() == restored and is_warning(program)

    write_file("front/lawn.json", set_aside)
    wait(1s)
    expect not screen(program).contains("Not saved")
    expect saved_plan().grounds.bag_size == 9 and saved_plan().kept.size == 1
    expect quit_after(program, "") == 0
  })
}
