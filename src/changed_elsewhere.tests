// Something else changes the saved lawn while a window has it open.
import io
import random
import sim
import server/scenarios { HostProcess, read_file, wait, write_file }
import ./app { App }
import ./main
import ./plan { Plan }
import ./test_helpers/front { front_json, restored_json, saved_map_path, saved_plan_path }
import ./test_helpers/keyboard { typed }
import ./test_helpers/lawns { steps }
import ./test_helpers/obstacles { put_up }
import ./test_helpers/windows {
  after_screen, files_of, open_front_lawn, open_lawn, quit_after, saved_files, saved_plan, screen,
  type_into_both,
}

fn is_warning(program: HostProcess) -> Bool {
  screen(program)
    .contains("Not saved: the lawn was changed elsewhere, and the map there may be out of date")
}

test "a new lawn under the old name isn't saved over" with scenarios {
  scenarios.run(main.main, autostart: false, () => {
    first = open_front_lawn()
    io.rename("front", "old")
    expect quit_after(open_lawn(), "2f\rk") == 0
    new_lawn = saved_files()

    first.type_text("3r")
    wait(1s)
    expect saved_files() == new_lawn and is_warning(first)
    expect quit_after(first, "") == 1 and first.terminal_output().contains(`"SEEENWWW"`)
    expect saved_files() == new_lawn
  })
}

// The lock stays with the old folder, so a second window can open the copy.
fn swap_for_copy() {
  io.rename("front", "old")
  io.make_folders("front")
  for name in io.list_names("old") { io.copy_file("old/{name}", "front/{name}") }
}

test "of two windows on a copied folder, the one that changes it first keeps it" with scenarios {
  scenarios.run(main.main, autostart: false, () => {
    first = open_front_lawn()
    swap_for_copy()
    second = open_lawn()
    second.type_text(typed("2→↓k"))
    wait(1s)
    expect quit_after(first, "3r") == 1 and quit_after(second, "") == 0
    expect saved_plan().kept.map(kept => kept.value) == [steps("EEESWWWN"), steps("ES")]
  })
}

test "a restored lawn isn't saved over, and saving resumes once the old one is back"
    with scenarios {
  scenarios.run(main.main, autostart: false, () => {
    program = open_front_lawn()
    set_aside = read_file(saved_plan_path) else panic("it was opened")
    write_file(saved_plan_path, restored_json)
    restored = saved_files()
    program.type_text("+")
    wait(1s)
    expect saved_files() == restored and is_warning(program)

    write_file(saved_plan_path, set_aside)
    wait(1s)
    expect not screen(program).contains("Not saved")
    expect saved_plan().grounds.bag_size == 9 and saved_plan().kept.size == 1
    expect quit_after(program, "") == 0
  })
}

test "a lawn.json that's gone isn't written again, and its map is left alone" with scenarios {
  scenarios.run(main.main, autostart: false, () => {
    program = open_front_lawn()
    io.remove(saved_plan_path)
    left = saved_files()
    program.type_text("+")
    wait(1s)
    expect is_warning(program)
    expect quit_after(program, "") == 1 and after_screen(program).contains(`"bag_size": 9`)
    expect saved_files() == left and left.0 is none and left.1 is not none
  })
}

test "Ctrl-C prints a lawn that can't be saved over junk, and exits with 1" with scenarios {
  scenarios.run(main.main, autostart: false, () => {
    program = open_front_lawn()
    write_file(saved_plan_path, "junk")
    program.type_text("+\x03")
    expect program.wait_for_exit(1m) == 1 and after_screen(program).contains(`"bag_size": 9`)
    expect read_file(saved_plan_path) == "junk"
  })
}

type Takeover = overwritten | one_letter_edited | renamed_over | damaged | removed | new_folder

// Leaves something in `front` that the window hasn't seen, and the window's lawn in `old`.
fn take_over(how: Takeover) {
  saved = read_file(saved_plan_path) else panic("it was opened")
  write_file("old/lawn.json", saved)
  match how {
    :overwritten => put_up(:overwritten)
    :one_letter_edited => write_file(saved_plan_path, saved.replace(`"...."`, `"..=."`))
    :renamed_over => io.save(saved_plan_path, restored_json)
    :damaged => write_file(saved_plan_path, saved.first_bytes(saved.size / 2))
    :removed => io.remove(saved_plan_path)
    :new_folder => {
      io.remove_tree("old")
      io.rename("front", "old")
      write_file(saved_plan_path, restored_json)
      write_file(saved_map_path, "The other lawn's map")
    }
  }
}

fn put_back() { io.copy_file("old/lawn.json", saved_plan_path) }

// Each of these changes the lawn. Some change the map too, and the last saves before its timer.
const changes: List<Text> = ["1+", "3p", "3→", "1+2f\x1b"]

test "whatever takes its lawn's place, a window saves only over its own" (seed: u64)
    with scenarios {
  scenarios.run(main.main, autostart: false, () => {
    var rng = random.new(seed), model = App.new(Plan.decode(front_json))
    program = open_front_lawn()
    var theirs: (Text?, Text?)? = none
    for _ in 0..6 {
      keys = changes[rng.below(changes.size)]
      type_into_both(edit model, program, keys)

      // This is before or after the timer's save. The next test has two saves at the same instant.
      wait([200ms, 800ms][rng.below(2)])
      if theirs is none and rng.below(2) == 0 {
        take_over(Takeover.all[rng.below(Takeover.all.size)])
        theirs = saved_files()
      } else if theirs is not none and rng.below(2) == 0 {
        put_back()
        theirs = none
      }

      type_into_both(edit model, program, "1>")
      wait(1s)
      expect saved_files() == (theirs else files_of(model))
      expect is_warning(program) == (theirs is not none)
    }

    before_quitting = saved_files()
    expect quit_after(program, "") == if theirs is none { 0 } else { 1 }
    expect saved_files() == before_quitting
  })
}

// A save makes fewer calls to the disk than this.
const file_operations = 60

test "if two windows save at once, each one's change is in the lawn or she's told" with scenarios {
  scenarios.run(main.main, autostart: false, () => {
    first = open_front_lawn()
    swap_for_copy()
    operation = each(1..=file_operations)
    (first_code, second_code) = sim.pause_at_file_operation(
      operation,
      5s,
      () => quit_after(first, "+"),
      _ => quit_after(open_lawn(), "3r"),
    )

    if operation == file_operations { expect second_code is none }
    expect first_code == if saved_plan().grounds.bag_size == 9 { 0 } else { 1 }
    if second_code is some(code) {
      expect code == if saved_plan().kept[0].value == steps("SEEENWWW") { 0 } else { 1 }
    }
  })
}

test "a signal in the middle of a save doesn't make the lawn look changed" with scenarios {
  scenarios.run(main.main, autostart: false, () => {
    program = open_front_lawn()
    _ = sim.pause_at_file_operation(
      each(1..=file_operations),
      5s,
      () => {
        program.type_text("+f+")
        wait(1s)
      },
      _ => program.signal(:term),
    )

    _ = quit_after(program, "")
    expect saved_plan().grounds.bag_size >= 9
      and not program.terminal_output().contains("elsewhere")
  })
}
