// Opens the real main in a terminal window of a simulated machine, and reads what it shows.
import io
import extra/tui
import server/scenarios { HostProcess, becomes_true, read_file, start_command, wait, write_file }
import ../app { App }
import ../plan { Plan }
import ./front { front_json, saved_map_path, saved_plan_path }
import ./keyboard { press, typed }

pub fn screen(program: HostProcess) -> Text {
  var pane = tui.Pane.new(80, 24, 0)
  _ = pane.push(program.terminal_output().bytes)
  pane.frame(0).text()
}

pub fn shows(program: HostProcess, text: Str) -> Bool {
  becomes_true(2s, () => screen(program).contains(text))
}

pub fn open_lawn() -> HostProcess { start_command("front", has_terminal: true) }

// Puts this in lawn.json, and opens it.
pub fn open_lawn_with(json: Str) -> HostProcess {
  write_file(saved_plan_path, json)
  open_lawn()
}

// Opens a lawn whose first route is the best, and waits until its map has been written.
pub fn open_front_lawn(json: Str = front_json) -> HostProcess {
  program = open_lawn_with(json)
  wait(1s)
  expect saved_map()?.starts_with("Route 1") == true
  program
}

// Returns the exit code, or none if the program is still running after `patience`.
pub fn quit_after(program: HostProcess, keys: Str, patience: Duration = 1m) -> Int? {
  program.type_text("{typed(keys)}q")
  program.wait_for_exit(patience)
}

// The model has no folder, so it shows what the program ought to save.
pub fn type_into_both(edit model: App, program: HostProcess, keys: Str) {
  _ = press(edit model, keys)
  program.type_text(typed(keys))
}

pub fn saved_plan() -> Plan { Plan.decode(io.read(saved_plan_path)) }
pub fn saved_map() -> Text? { read_file(saved_map_path) }

// What lawn.json and the numbered map hold.
pub fn saved_files() -> (Text?, Text?) { (read_file(saved_plan_path), saved_map()) }

// What they ought to hold for this model.
pub fn files_of(model: App) -> (Text?, Text?) {
  (model.lawn.plan.encode(), model.lawn.numbered_map())
}

pub const leave_screen = "\x1b[?1049l"

// What was printed after the program's screen had gone.
pub fn after_screen(program: HostProcess) -> Text {
  program.terminal_output().split_text(leave_screen).last() else panic("a split has a part")
}
