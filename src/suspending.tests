// Ctrl-Z on the simulated machine. test/suspending.py presses it under a real shell.
import io
import random
import server/scenarios { HostProcess, wait, write_file }
import ./app { App }
import ./main
import ./plan { Plan }
import ./test_helpers/keyboard { any_move, press, typed }
import ./test_helpers/windows {
  front_lawn, open_front_lawn, open_lawn, quit_after, restored_lawn, saved_files, screen, shows,
}

const leave_screen = "\x1b[?1049l"

// Presses Ctrl-Z, and says whether that gave her the shell. If it did, this returns at once, before
// a timer could save.
fn suspends(program: HostProcess) -> Bool {
  before = program.terminal_output().count(leave_screen)
  program.type_text("\x1a")
  for _ in 0..200 {
    wait(1ms)
    if program.terminal_output().count(leave_screen) > before { return true }
  }

  false
}

fn resume(program: HostProcess) {
  program.signal(:cont)
  expect shows(program, "One Pass over the Lawn")
}

test "whatever she has done, and however lately, it's saved when Ctrl-Z gives her the shell" (
  seed: u64,
) with scenarios {
  scenarios.run(main.main, autostart: false, () => {
    var rng = random.new(seed), model = App.new(Plan.decode(front_lawn))
    write_file("front/lawn.json", front_lawn)
    program = open_lawn()
    wait(10ms)
    for _ in 0..6 {
      for _ in 0..rng.below(4) {
        keys = any_move(edit rng)
        _ = press(edit model, keys)
        program.type_text(typed(keys))
        wait(Duration.from_ms(rng.below(300)))
      }

      expect suspends(program)
      expect saved_files().0 == model.lawn.plan.encode()
      expect saved_files().1 == model.lawn.numbered_map()
      resume(program)
    }
  })
}

table Trouble | reason: Str {
  size_limit  | "large"
  denied_map  | "the numbered map may be out of date"
  overwritten | "changed elsewhere"
}

fn cause(trouble: Trouble) {
  match trouble {
    :size_limit => scenarios.main_host().edit_disk(disk => disk.max_file_size = 0)
    :denied_map => scenarios.main_host().edit_disk(disk => disk.denied = ["front/numbered-map.txt"])
    :overwritten => write_file("front/lawn.json", restored_lawn)
  }
}

test "if a change can't be saved, Ctrl-Z shows why and doesn't suspend, even in a dialog"
    with scenarios {
  scenarios.run(main.main, autostart: false, () => {
    program = open_front_lawn()
    trouble = each(Trouble.all)
    cause(trouble)
    program.type_text(each("+", "+s", "3r"))
    expect not suspends(program)
    expect screen(program).contains("Not saved") and screen(program).contains(trouble.reason)
  })
}

test "a change that was saved, and has been lost from the folder since, isn't taken as saved"
    with scenarios {
  scenarios.run(main.main, autostart: false, () => {
    program = open_front_lawn()
    program.type_text("+")
    wait(1s)
    hers = saved_files()
    io.remove("front/numbered-map.txt")
    expect suspends(program) and saved_files() == hers
    resume(program)

    cause(:overwritten)
    expect not suspends(program) and screen(program).contains("changed elsewhere")
    expect quit_after(program, "") == 1
  })
}

test "if she has changed nothing, no trouble keeps her from the shell" with scenarios {
  scenarios.run(main.main, autostart: false, () => {
    program = open_front_lawn()
    cause(each(Trouble.all))
    expect suspends(program)
    resume(program)
    expect not screen(program).contains("Not saved")
  })
}
