// Opens the real main in a terminal window of a simulated machine, and reads what it shows.
import extra/tui
import server/scenarios { HostProcess, becomes_true, read_file, start_command }
import ./plan { Plan }

pub fn screen(program: HostProcess) -> Text {
  var pane = tui.Pane.new(80, 24, 0)
  _ = pane.push(program.terminal_output().bytes)
  pane.frame(0).text()
}

pub fn shows(program: HostProcess, text: Str) -> Bool {
  becomes_true(2s, () => screen(program).contains(text))
}

pub fn open_lawn() -> HostProcess { start_command("front", has_terminal: true) }

pub fn saved_plan() -> Plan {
  Plan.decode(read_file("front/lawn.json") else panic("there's no lawn"))
}
