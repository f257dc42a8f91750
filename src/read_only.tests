// Parts of the folder can't be written. The simulated disk enforces permissions even for root.
import file_details
import server/scenarios { read_file, wait }
import ./helpers { steps }
import ./keyboard { typed }
import ./main
import ./windows { after_screen, open_front_lawn, open_lawn, quit_after, saved_plan }

const map = "front/numbered-map.txt"

test "a read-only map doesn't fail a save, and is replaced if it has to change" with scenarios {
  scenarios.run(main.main, autostart: false, () => {
    expect quit_after(open_front_lawn(), "") == 0
    file_details.chmod(map, 0o444)
    page = read_file(map)

    program = open_lawn()
    program.type_text(typed("2→"))
    wait(1s)
    expect quit_after(program, "") == 0 and after_screen(program) == ""
    expect not program.terminal_output().contains("saved")
    expect saved_plan().walk.value == steps("E") and read_file(map) == page

    expect quit_after(open_lawn(), "3r") == 0
    expect read_file(map)?.cut_text("Go ").1?.starts_with("south 1") == true
  })
}
