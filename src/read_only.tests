// Parts of the folder can't be written.
import server/scenarios { read_file, wait, write_file }
import ./app { App }
import ./lawn { Lawn }
import ./main
import ./plan { Plan }
import ./test_helpers/front { front_json, saved_plan_path }
import ./test_helpers/keyboard { typed }
import ./test_helpers/lawns { steps }
import ./test_helpers/obstacles { put_up }
import ./test_helpers/windows {
  after_screen, open_front_lawn, open_lawn, quit_after, saved_map, saved_plan, screen,
  type_into_both,
}

test "a read-only map doesn't fail a save, and is replaced if it has to change" with scenarios {
  scenarios.run(main.main, autostart: false, () => {
    expect quit_after(open_front_lawn(), "") == 0
    put_up(:read_only_map)
    map_text = saved_map()

    program = open_lawn()
    program.type_text(typed("2→"))
    wait(1s)
    expect quit_after(program, "") == 0 and after_screen(program) == ""
    expect not program.terminal_output().contains("saved")
    expect saved_plan().walk.value == steps("E") and saved_map() == map_text

    expect quit_after(open_lawn(), "3r") == 0
    expect saved_map()?.cut_text("Go ").1?.starts_with("south 1") == true
  })
}

fn has_everything(lawn: Lawn) -> Bool {
  saved_plan() == lawn.plan and saved_map() == lawn.numbered_map()
}

test "whatever can't be written, she's told \"Not saved\" just when something isn't"
    with scenarios {
  scenarios.run(main.main, autostart: false, () => {
    expect quit_after(open_front_lawn(), "") == 0

    // It's the same lawn if it's laid out by hand.
    if each(false, true) { write_file(saved_plan_path, front_json) }
    put_up(each(:read_only_map, :read_only_lawn, :read_only_folder, :size_limit, :linked_lawn))
    var model = App.new(Plan.decode(front_json))
    program = open_lawn()
    for keys in ["", each("2→", "3r"), each("u", "")] {
      type_into_both(edit model, program, keys)
      wait(1s)
      expect screen(program).contains("Not saved") == not has_everything(model.lawn)
    }

    code = quit_after(program, "")
    expect code == if has_everything(model.lawn) { 0 } else { 1 }
    expect (after_screen(program) == "") == has_everything(model.lawn)
  })
}
