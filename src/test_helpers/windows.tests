// Opens the real main in a terminal window of a simulated machine, and reads what it shows.
import io
import extra/tui
import server/scenarios { HostProcess, becomes_true, read_file, start_command, wait, write_file }
import ../plan { Plan }
import ./keyboard { typed }

pub fn screen(program: HostProcess) -> Text {
  var pane = tui.Pane.new(80, 24, 0)
  _ = pane.push(program.terminal_output().bytes)
  pane.frame(0).text()
}

pub fn shows(program: HostProcess, text: Str) -> Bool {
  becomes_true(2s, () => screen(program).contains(text))
}

pub fn open_lawn() -> HostProcess { start_command("front", has_terminal: true) }

pub fn saved_plan() -> Plan { Plan.decode(io.read("front/lawn.json")) }

pub const front_lawn = `{"bag_size": 8, "map": ["H...", "...."], "routes": ["EEESWWWN"]}`

pub const restored_lawn =
  `{"bag_size": 8, "map": ["H...", "...."], "routes": ["EEESWWWN", "ESWN", "EESWWN"]}`

// Opens `front_lawn`, and waits until its map has been written.
pub fn open_front_lawn() -> HostProcess {
  write_file("front/lawn.json", front_lawn)
  program = open_lawn()
  wait(1s)
  program
}

pub fn quit_after(program: HostProcess, keys: Str) -> Int? {
  program.type_text("{typed(keys)}q")
  program.wait_for_exit(1m)
}

// What lawn.json and the numbered map hold.
pub fn saved_files() -> (Text?, Text?) {
  (read_file("front/lawn.json"), read_file("front/numbered-map.txt"))
}

// What was printed after the program's screen had gone.
pub fn after_screen(program: HostProcess) -> Text {
  program.terminal_output().split_text("\x1b[?1049l").last() else panic("a split has a part")
}
