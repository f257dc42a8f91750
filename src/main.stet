// onepass FOLDER
//
// Plans a route for mowing the lawn that's kept in FOLDER. Changes are saved there as they're made.
import cli
import io
import screen_io { ScreenIo }
import system
import terminal
import extra/term_ui as ui
import ./app { App }
import ./folder { Memory, Problem }
import ./view
import ./walk_view

// Draw your grounds, walk a mower over them, and compare routes.
data Options {
  lawn: cli.File,  // where the lawn and its numbered map are kept. It's made if it's new
}

Options is cli.Cli { lawn as "FOLDER" }

// How long the program has to finish after a signal such as SIGTERM.
const time_to_stop = 5s
const save_interval = 500ms

type State { app: App, memory: Memory, saved_revision: Int? = none, last_autosave: MonotonicTime }

fn State.is_saved(self) -> Bool { @saved_revision == @app.revision }

fn State.save(edit self, path: Path) {
  // Nothing counts as saved until it has been.
  claim if succeeds {
    @is_saved() and folder.save(path, @app.lawn) returned _
  } else {
    identical(self, State { ..old self, memory: @memory })
  }

  folder.save(path, @app.lawn, edit @memory)
  @saved_revision = @app.revision
}

// After a failure she can carry on, and the save is tried again.
fn State.try_to_save(edit self, path: Path) {
  @app.save_problem = none
  @save(path) catch e { @app.save_problem = "Not saved: {e}" }
  @app.has_replaced_link = @memory.has_replaced_link
  @last_autosave = Clock.monotonic()
}

// Returns whether the program may be suspended. She may be about to print the map, so her changes
// are saved even if they were before, in case the folder has lost them since.
fn State.save_to_suspend(edit self, path: Path) -> Bool {
  claim result == @is_saved()
  claim if result and @app.revision > 0 { folder.save(path, @app.lawn) returned _ }

  if @app.revision > 0 { @saved_revision = none }
  if not @is_saved() { @try_to_save(path) }
  @is_saved()
}

fn autosave(edit state: State, path: Path) {
  if not state.is_saved() and ui.every("save", save_interval) { state.try_to_save(path) }

  // No timer runs while a key is being handled, more keys are waiting or the program is suspended.
  ui.intercept_keys(event => {
    // Ctrl-Z suspends the program unless it's taken here.
    if event is :key(:char('z'), :ctrl) { return not state.save_to_suspend(path) }

    is_overdue = Clock.monotonic() - state.last_autosave >= save_interval
    if not state.is_saved() and (is_overdue or walk_view.may_be_slow(event)) {
      state.try_to_save(path)
    }

    false
  })
}

// Takes over the terminal, runs the view until it ends, and then puts the terminal back.
fn run_on_screen(edit state: State, path: Path) -> ui.Ending {
  options = ui.Options { uses_mouse: false, uses_alt: false }
  (ending, received) = terminal.full_screen(time_to_stop, screen => with ScreenIo = screen.io() {
    ui.run(edit state, options, (edit draft, edit provider) => with ui.View = edit provider {
      view.show(edit draft.app)
      autosave(edit draft, path)
    })
  })

  // If a signal stopped the program, it exits by that signal once main has returned.
  if received is some(signal) { Signals.exit_with_signal(signal) }
  ending
}

fn run(path: Path) -> ui.Ending fails Problem {
  claim if succeeds { save_at_exit returned _ }

  _lock = folder.lock(path)
  (plan, memory) = folder.load(path)
  var state = State { app: App.new(plan), memory, last_autosave: Clock.monotonic() }
  ending = run_on_screen(edit state, path) catch e {
    if state.app.revision > 0 { save_at_exit(edit state, path) }
    fail Problem { message: "can't use the terminal: {e}" }
  }

  save_at_exit(edit state, path)
  ending
}

fn save_at_exit(edit state: State, path: Path) fails Problem {
  claim if succeeds { state.is_saved() }

  if not state.is_saved() {
    state.save(path) catch e {
      Console.print(state.app.lawn.plan.encode())
      repeat_link_notice(state)
      fail Problem { message: "can't save, so {folder.plan_file} is printed above: {e}" }
    }
  }

  repeat_link_notice(state)
}

fn repeat_link_notice(state: State) {
  if state.memory.has_replaced_link { io.print_error("onepass: {folder.link_notice}") }
}

fn main() -> u8 {
  options = cli.read<Options>("onepass") catch e { return cli.report(e) }
  ending = run(options.lawn.path()) catch problem {
    return io.report(1, "onepass: {system.unquoted_line(problem.message)}")
  }

  match ending {
    :quit => 0
    :interrupted => 130  // as a shell reports Ctrl-C
  }
}
