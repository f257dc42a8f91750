// Parts of the folder can't be written. The simulated disk enforces permissions even for root.
import file_details
import io
import server/scenarios { read_file, wait, write_file }
import ./app { App }
import ./lawn { Lawn }
import ./main
import ./plan { Plan }
import ./test_helpers/keyboard { press, typed }
import ./test_helpers/lawns { steps }
import ./test_helpers/windows {
  after_screen, front_lawn, open_front_lawn, open_lawn, quit_after, saved_plan, screen,
}

const map = "front/numbered-map.txt"

test "a read-only map doesn't fail a save, and is replaced if it has to change" with scenarios {
  scenarios.run(main.main, autostart: false, () => {
    expect quit_after(open_front_lawn(), "") == 0
    file_details.chmod(map, 0o444)
    page = read_file(map)

    program = open_lawn()
    program.type_text(typed("2→"))
    wait(1s)
    expect quit_after(program, "") == 0 and after_screen(program) == ""
    expect not program.terminal_output().contains("saved")
    expect saved_plan().walk.value == steps("E") and read_file(map) == page

    expect quit_after(open_lawn(), "3r") == 0
    expect read_file(map)?.cut_text("Go ").1?.starts_with("south 1") == true
  })
}

type Obstacle = read_only_map | read_only_lawn | read_only_folder | size_limit | linked_lawn

fn put_up(obstacle: Obstacle) {
  match obstacle {
    :read_only_map => file_details.chmod(map, 0o444)
    :read_only_lawn => file_details.chmod("front/lawn.json", 0o444)
    :read_only_folder => file_details.chmod("front", 0o555)
    :size_limit => scenarios.main_host().edit_disk(disk => disk.max_file_size = 0)
    :linked_lawn => {
      io.rename("front/lawn.json", "front/real.json")
      file_details.make_symlink("real.json", "front/lawn.json")
    }
  }
}

fn has_everything(lawn: Lawn) -> Bool {
  saved_plan() == lawn.plan and read_file(map) == lawn.numbered_map()
}

test "whatever can't be written, she's told \"Not saved\" just when something isn't"
    with scenarios {
  scenarios.run(main.main, autostart: false, () => {
    expect quit_after(open_front_lawn(), "") == 0

    // It's the same lawn if it's laid out by hand.
    if each(false, true) { write_file("front/lawn.json", front_lawn) }
    put_up(each(Obstacle.all))
    var model = App.new(Plan.decode(front_lawn))
    program = open_lawn()
    for keys in ["", each("2→", "3r"), each("u", "")] {
      _ = press(edit model, keys)
      program.type_text(typed(keys))
      wait(1s)
      expect screen(program).contains("Not saved") == not has_everything(model.lawn)
    }

    code = quit_after(program, "")
    expect code == if has_everything(model.lawn) { 0 } else { 1 }
    expect (after_screen(program) == "") == has_everything(model.lawn)
  })
}
