// Ctrl-Z on the simulated machine. test/suspending.py presses it under a real shell.
import io
import random
import server/scenarios { HostProcess, wait, write_file }
import ./app { App }
import ./main
import ./plan { Plan }
import ./test_helpers/front { front_json, saved_map_path }
import ./test_helpers/keyboard { any_move }
import ./test_helpers/obstacles { Obstacle, put_up }
import ./test_helpers/windows {
  files_of, leave_screen, open_front_lawn, open_lawn_with, quit_after, saved_files, screen, shows,
  type_into_both,
}

// Presses Ctrl-Z, and says whether that gave her the shell. If it did, this returns at once, before
// a timer could save.
fn suspends(program: HostProcess) -> Bool {
  before = program.terminal_output().count(leave_screen)
  program.type_text("\x1a")
  for _ in 0..200 {
    wait(1ms)
    if program.terminal_output().count(leave_screen) > before { return true }
  }

  false
}

fn resume(program: HostProcess) {
  program.signal(:cont)
  expect shows(program, "One Pass over the Lawn")
}

test "whatever she has done, and however lately, it's saved when Ctrl-Z gives her the shell" (
  seed: u64,
) with scenarios {
  scenarios.run(main.main, autostart: false, () => {
    var rng = random.new(seed), model = App.new(Plan.decode(front_json))
    program = open_lawn_with(front_json)
    wait(10ms)
    for _ in 0..6 {
      for _ in 0..rng.below(4) {
        keys = any_move(edit rng)
        type_into_both(edit model, program, keys)
        wait(Duration.from_ms(rng.below(300)))
      }

      expect suspends(program)
      expect saved_files() == files_of(model)
      resume(program)
    }
  })
}

// Each of these fails a save, and the screen then gives this reason.
const failures: List<(Obstacle, Text)> = [
  (:size_limit, "large"),
  (:denied_map, "the numbered map may be out of date"),
  (:overwritten, "changed elsewhere"),
]

test "if a change can't be saved, Ctrl-Z shows why and doesn't suspend, even in a dialog"
    with scenarios {
  scenarios.run(main.main, autostart: false, () => {
    program = open_front_lawn()
    (obstacle, reason) = each(failures)
    put_up(obstacle)
    program.type_text(each("+", "+s", "3r"))
    expect not suspends(program)
    expect screen(program).contains("Not saved") and screen(program).contains(reason)
  })
}

test "a change that was saved, and has been lost from the folder since, isn't taken as saved"
    with scenarios {
  scenarios.run(main.main, autostart: false, () => {
    program = open_front_lawn()
    program.type_text("+")
    wait(1s)
    hers = saved_files()
    io.remove(saved_map_path)
    expect suspends(program) and saved_files() == hers
    resume(program)

    put_up(:overwritten)
    expect not suspends(program) and screen(program).contains("changed elsewhere")
    expect quit_after(program, "") == 1
  })
}

test "if she has changed nothing, no trouble keeps her from the shell" with scenarios {
  scenarios.run(main.main, autostart: false, () => {
    program = open_front_lawn()
    put_up(each(failures).0)
    expect suspends(program)
    resume(program)
    expect not screen(program).contains("Not saved")
  })
}
