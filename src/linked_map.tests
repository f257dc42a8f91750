// The numbered map is a link to the copy that her helper prints.
import file_details
import io
import server/scenarios { HostProcess, read_file, wait }
import ./main
import ./windows { open_front_lawn, open_lawn, quit_after, screen }

const map = "front/numbered-map.txt"
const notice = "The map's link was replaced. The copy it pointed to won't be kept up to date."

// What was printed after the program's screen had gone.
fn after_screen(program: HostProcess) -> Text {
  program.terminal_output().split_text("\x1b[?1049l").last() else panic("a split has a part")
}

test "she's told that a linked map was replaced, on the screen and after quitting" with scenarios {
  scenarios.run(main.main, autostart: false, () => {
    expect quit_after(open_front_lawn(), "") == 0
    io.rename(map, "helper.txt")
    file_details.make_symlink("../helper.txt", map)
    helpers_copy = read_file("helper.txt")

    program = open_lawn()
    wait(1s)
    expect screen(program).contains(notice) and not screen(program).contains("Not saved")
    expect quit_after(program, "→b") == 0
    expect after_screen(program).trim() == "onepass: {notice}"
    expect io.stat_no_follow(map)?.kind == :file
    expect read_file(map) == "There's no kept route that fits the grounds.\n"
    expect read_file("helper.txt") == helpers_copy

    again = open_lawn()
    wait(1s)
    expect quit_after(again, "") == 0 and not again.terminal_output().contains("link")
  })
}
