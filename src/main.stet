// onepass FOLDER
//
// Plans a route for mowing the lawn that's kept in FOLDER. Changes are saved there as they're made.
import cli
import io
import screen_io { ScreenIo }
import system
import terminal
import extra/term_ui as ui
import extra/tui { Event }
import ./app { App }
import ./folder { Problem }
import ./saver { Saver, Warnings }
import ./view
import ./walk_view

// Draw your grounds, walk a mower over them, and compare routes.
data Options {
  lawn: cli.File,  // where the lawn and its numbered map are kept. It's made if it's new
}

Options is cli.Cli { lawn as "FOLDER" }

// How long the program has to finish after a signal such as SIGTERM.
const time_to_stop = 5s
const save_interval = 500ms

type State { app: App, saver: Saver }

fn State.is_saved(self) -> Bool { @saver.has_saved(@app) }
fn State.save(edit self, path: Path) { @saver.save(path, @app) }

// Returns whether the program may be suspended. She may be about to print the map, so her changes
// are saved even if they were before, in case the folder has lost them since.
fn State.save_to_suspend(edit self, path: Path) -> Bool {
  claim result == @is_saved()
  claim if result and @app.has_been_changed() { folder.save(path, @app.lawn) returned _ }

  if @app.has_been_changed() or not @is_saved() { @save(path) }
  @is_saved()
}

fn autosave_on_timer(edit state: State, path: Path) {
  if not state.is_saved() and ui.every("save", save_interval) { state.save(path) }
}

// No timer runs while a key is being handled, or more keys are waiting.
fn autosave_before_key(edit state: State, path: Path, event: Event) {
  is_overdue = Clock.monotonic() - state.saver.last_tried >= save_interval
  if not state.is_saved() and (is_overdue or walk_view.may_be_slow(event)) { state.save(path) }
}

// Returns true to take the key. Ctrl-Z suspends the program unless it's taken. Both jobs share one
// handler, because a second one slows every key down.
fn intercept_key(edit state: State, path: Path, event: Event) -> Bool {
  if event is :key(:char('z'), :ctrl) { return not state.save_to_suspend(path) }
  autosave_before_key(edit state, path, event)
  false
}

// Takes over the terminal, runs the view until it ends, and then puts the terminal back.
fn run_on_screen(edit state: State, path: Path) -> ui.Ending {
  options = ui.Options { uses_mouse: false, uses_alt: false }
  (ending, received) = terminal.full_screen(time_to_stop, screen => with ScreenIo = screen.io() {
    ui.run(edit state, options, (edit draft, edit provider) => with ui.View = edit provider {
      view.show(edit draft.app, draft.saver.warnings())
      autosave_on_timer(edit draft, path)
      ui.intercept_keys(event => intercept_key(edit draft, path, event))
    })
  })

  // If a signal stopped the program, it exits by that signal once main has returned.
  if received is some(signal) { Signals.exit_with_signal(signal) }
  ending
}

fn run(path: Path) -> ui.Ending fails Problem {
  claim if succeeds { save_at_exit returned _ }

  _lock = folder.lock(path)
  (plan, memory) = folder.load(path)
  var state = State { app: App.new(plan), saver: Saver.new(memory) }
  ending = run_on_screen(edit state, path) catch e {
    if state.app.has_been_changed() { save_at_exit(edit state, path) }
    fail Problem { message: "can't use the terminal: {e}" }
  }

  save_at_exit(edit state, path)
  ending
}

fn save_at_exit(edit state: State, path: Path) fails Problem {
  claim if succeeds { state.is_saved() }

  if not state.is_saved() { state.save(path) }
  Warnings { has_replaced_link, not_saved } = state.saver.warnings()

  // The lawn is printed first, or it would scroll the rest out of sight.
  if not_saved is not none { Console.print(state.app.lawn.plan.encode()) }
  if has_replaced_link { io.print_error("onepass: {folder.link_notice}") }
  if not_saved is some(failure) {
    fail Problem { message: "can't save, so {folder.plan_file} is printed above: {failure}" }
  }
}

fn main() -> u8 {
  options = cli.read<Options>("onepass") catch e { return cli.report(e) }
  ending = run(options.lawn.path()) catch problem {
    return io.report(1, "onepass: {system.unquoted_line(problem.message)}")
  }

  match ending {
    :quit => 0
    :interrupted => 130  // as a shell reports Ctrl-C
  }
}
