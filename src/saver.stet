// Keeps track of what this window has saved, and of what she has to be told about that.
import ./app { App }
import ./folder { Memory, NotSaved }

type Outcome = not_tried | saved(revision: Int) | failed(NotSaved)

pub type Saver {
  memory: Memory,
  // How the latest save went.
  outcome: Outcome = :not_tried,
  // When that save ended, or else when the lawn was opened.
  pub readonly last_tried: MonotonicTime,
}

pub fn Saver.new(take memory: Memory) -> Saver { Saver { memory, last_tried: Clock.monotonic() } }

pub fn Saver.has_saved(self, app: App) -> Bool {
  @outcome is :saved(revision) and revision == app.revision
}

// A failure becomes a warning, so that she can carry on while the save is tried again.
pub fn Saver.save(edit self, path: Path, app: App) {
  // Nothing counts as saved until it has been.
  claim @has_saved(app) == (folder.save(path, app.lawn) returned _)
  claim @has_saved(app) == (@warnings().not_saved is none)

  @outcome = {
    folder.save(path, app.lawn, edit @memory)
    Outcome.saved(app.revision)
  } catch failure {
    Outcome.failed(failure)
  }

  @last_tried = Clock.monotonic()
}

// These show on every screen, and are repeated when she quits.
pub data Warnings { has_replaced_link: Bool = false, not_saved: NotSaved? = none }

pub fn Saver.warnings(self) -> Warnings {
  Warnings {
    has_replaced_link: @memory.has_replaced_link,
    not_saved: if @outcome is :failed(failure) { failure } else { none },
  }
}
