// The numbered map is a link to the copy that her helper prints.
import file_details
import io
import server/scenarios { read_file, wait, write_file }
import ./main
import ./test_helpers/front { saved_map_path }
import ./test_helpers/keyboard { typed }
import ./test_helpers/obstacles { put_up }
import ./test_helpers/windows {
  after_screen, open_front_lawn, open_lawn, quit_after, saved_map, screen, shows,
}

const notice = "The map's link was replaced. The copy it pointed to won't be kept up to date."

test "she's told that a linked map was replaced, on the screen and after quitting" with scenarios {
  scenarios.run(main.main, autostart: false, () => {
    expect quit_after(open_front_lawn(), "") == 0
    io.rename(saved_map_path, "helper.txt")
    file_details.make_symlink("../helper.txt", saved_map_path)
    helpers_copy = read_file("helper.txt")

    program = open_lawn()
    wait(1s)
    expect screen(program).contains(notice) and not screen(program).contains("Not saved")
    expect quit_after(program, "→b") == 0
    expect after_screen(program).trim() == "onepass: {notice}"
    expect io.stat_no_follow(saved_map_path)?.kind == :file
    expect saved_map() == "There's no kept route that fits the grounds.\n"
    expect read_file("helper.txt") == helpers_copy

    again = open_lawn()
    wait(1s)
    expect quit_after(again, "") == 0 and not again.terminal_output().contains("link")
  })
}

type Link = outside | inside | to_nothing | to_itself | to_folder | hard

// Puts a link in the map's place, and returns the name of the copy, which has the map as it was.
fn link_map(link: Link) -> Text {
  name = if link is :inside { "front/helper.txt" } else { "helper.txt" }
  write_file(name, saved_map() else panic("the lawn was opened"))
  io.remove(saved_map_path)
  match link {
    :outside => file_details.make_symlink("../helper.txt", saved_map_path)
    :inside => file_details.make_symlink("helper.txt", saved_map_path)
    :to_nothing => file_details.make_symlink("nothing.txt", saved_map_path)
    :to_itself => file_details.make_symlink("numbered-map.txt", saved_map_path)
    :to_folder => file_details.make_symlink("..", saved_map_path)
    :hard => file_details.make_hard_link("helper.txt", saved_map_path)
  }

  name
}

test "any link is replaced, she's told, and its copy is left as it was" with scenarios {
  scenarios.run(main.main, autostart: false, () => {
    var program = open_front_lawn()
    map_text = saved_map()
    copy_name = link_map(each(Link.all))
    if each(false, true) {
      expect quit_after(program, "") == 0
      program = open_lawn()
    }

    // More keys don't take the notice away before she can read it.
    program.type_text(typed("→b"))
    wait(1s)
    program.type_text(typed("→2"))
    expect shows(program, "[2 Walk]") and screen(program).contains(notice)
    expect quit_after(program, "") == 0 and after_screen(program).trim() == "onepass: {notice}"
    expect not program.terminal_output().contains("Not saved")
    expect saved_map() == "There's no kept route that fits the grounds.\n"
    expect read_file(copy_name) == map_text and not io.exists("front/nothing.txt")
  })
}

test "however the program ends, and whatever fails, she's told just if the link is gone"
    with scenarios {
  scenarios.run(main.main, autostart: false, () => {
    program = open_front_lawn()
    map_text = saved_map()
    copy_name = link_map(each(Link.outside, :inside, :hard))
    failing_change = each(0..20)
    scenarios.main_host().edit_disk(disk => disk.failing_changes = [failing_change])
    program.type_text("+")
    wait(each(100ms, 1s))
    if each(false, true) { program.signal(:term) } else { program.type_text("\x03") }

    _ = program.wait_for_exit(1m)
    entry = file_details.metadata(saved_map_path, follow: false)
    is_gone = entry is none or (entry?.kind == :file and entry?.links == 1)
    expect after_screen(program).contains(notice) == is_gone
    expect read_file(copy_name) == map_text
  })
}

test "a hard link stays for as long as its map is right, even in a read-only folder"
    with scenarios {
  scenarios.run(main.main, autostart: false, () => {
    expect quit_after(open_front_lawn(), "") == 0
    _ = link_map(:hard)
    file_details.chmod("front", each(0o755, 0o555))
    program = open_lawn()
    expect quit_after(program, "") == 0 and after_screen(program) == ""
    expect io.is_same_file(saved_map_path, "helper.txt")
  })
}

test "a hard link outlasts a change that leaves the map as it is, but not a reversal"
    with scenarios {
  scenarios.run(main.main, autostart: false, () => {
    expect quit_after(open_front_lawn(), "") == 0
    file_details.make_hard_link(saved_map_path, "copy.txt")
    program = open_lawn()
    program.type_text(typed("2→"))
    wait(1s)
    expect not screen(program).contains(notice) and io.is_same_file(saved_map_path, "copy.txt")

    program.type_text("3r")
    wait(1s)
    expect screen(program).contains(notice)
    expect quit_after(program, "") == 0 and after_screen(program).trim() == "onepass: {notice}"
    expect saved_map()?.cut_text("Go ").1?.starts_with("south 1") == true
    expect read_file("copy.txt")?.cut_text("Go ").1?.starts_with("east 1") == true
  })
}

test "the notice comes after a lawn that's printed, which would scroll it out of sight"
    with scenarios {
  scenarios.run(main.main, autostart: false, () => {
    program = open_front_lawn()
    _ = link_map(:outside)
    put_up(:read_only_lawn)
    expect quit_after(program, "+") == 1
    expect after_screen(program).cut_text(`"bag_size": 9`).1?.contains(notice) == true
  })
}
