// A lawn's folder, which holds its plan and the numbered map of its best route.
import io
import ./lawn { Lawn }
import ./plan { Damaged, Plan }

pub const plan_file = "lawn.json"
pub const map_file = "numbered-map.txt"

fn plan_path(folder: Path) -> Path { "{folder}/{plan_file}" }
fn map_path(folder: Path) -> Path { "{folder}/{map_file}" }

pub data Problem { message: Text }

// Makes the folder if it's new, and keeps out other copies of the program, which would save over
// this one's work.
pub fn lock(folder: Path) -> io.Lock fails Problem {
  {
    io.make_folders(folder)
    io.lock("{folder}/", 0s)
  } catch e {
    fail Problem {
      message: if e.reason is :busy {
        "that lawn is already open elsewhere"
      } else {
        "can't open the lawn: {e}"
      },
    }
  }
}

pub fn load(folder: Path) -> Plan fails Problem {
  // What's loaded is saved over the file, so a new lawn is started only if there's no file.
  claim if succeeds {
    (any io.read(path) returned contents {
      path == plan_path(folder) and identical(result, Plan.decode(contents))
    }) or any io.read(path) failed e { path == plan_path(folder) and e.reason is :missing }
  }

  contents = io.read(plan_path(folder)) catch e {
    if e.reason is :missing { return Plan.starter() }
    fail Problem { message: "can't read the lawn: {e}" }
  }

  Plan.decode(contents) catch Damaged { reason } {
    fail Problem { message: "{plan_file} is damaged: {reason}" }
  }
}

// Says whether the old map has been removed for good, or found to be right for `lawn`.
spec fn is_map_safe(folder: Path, lawn: Lawn) -> Bool {
  (any io.remove(path, durable) returned _ { path == map_path(folder) and durable })
    or any io.read(path) returned contents {
      path == map_path(folder) and contents == lawn.numbered_map()
    }
}

pub data NotSaved { cause: io.Error, may_leave_old_map: Bool }

pub NotSaved is Shown {
  fn text(self) -> Text {
    if @may_leave_old_map { "the numbered map may be out of date ({@cause})" } else { "{@cause}" }
  }
}

// The old map goes first and the new one comes last, so a failure or a crash leaves no wrong map.
// If the old one can't be removed, the plan is saved all the same, or her work would be lost.
pub fn save(folder: Path, lawn: Lawn) fails NotSaved {
  claim if succeeds {
    any io.save(path, contents) returned _ {
      path == plan_path(folder) and contents == lawn.plan.encode()
    }
  }

  claim if succeeds {
    any io.save(path, contents) returned _ {
      path == map_path(folder) and contents == lawn.numbered_map()
    }
  }

  // Nothing is written beside a map that's wrong for it, unless removing that has failed.
  claim before io.save(_, _) {
    is_map_safe(folder, lawn) or any io.remove(path) failed _ { path == map_path(folder) }
  }

  // The new map is never put beside the old plan.
  claim before io.save(path, _) {
    path == plan_path(folder) or any io.save(earlier, _) returned _ { earlier == plan_path(folder) }
  }

  // A failure warns of the old map just if that may be wrong.
  claim if fails NotSaved(failure) { failure.may_leave_old_map == not is_map_safe(folder, lawn) }

  // No trouble with the map costs her the plan.
  claim before io.remove(path, _) { path == map_path(folder) }
  claim (any io.save(path, _) returned _ { path == plan_path(folder) })
    or any io.save(path, _) failed _ { path == plan_path(folder) }

  page = lawn.numbered_map()
  var may_leave_old_map = false
  remove_map_unless(folder, page) catch _ { may_leave_old_map = true }
  {
    io.save(plan_path(folder), lawn.plan.encode())
    io.save(map_path(folder), page)
  } catch cause {
    fail NotSaved { cause, may_leave_old_map }
  }
}

// A map that can't be read isn't known to be right, so it's removed too.
fn remove_map_unless(folder: Path, page: Str) {
  is_right = (io.read(map_path(folder)) == page.bytes) catch _ { false }
  if not is_right { io.remove(map_path(folder)) }
}
