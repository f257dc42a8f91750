// A lawn's folder, which holds its plan and the numbered map of its best route.
import io
import ./lawn { Lawn }
import ./plan { Damaged, Plan }

pub const plan_file = "lawn.json"
pub const map_file = "numbered-map.txt"

fn plan_path(folder: Path) -> Path { "{folder}/{plan_file}" }
fn map_path(folder: Path) -> Path { "{folder}/{map_file}" }

pub data Problem { message: Text }

// Makes the folder if it's new, and keeps out other copies of the program, which would save over
// this one's work.
pub fn lock(folder: Path) -> io.Lock fails Problem {
  {
    io.make_folders(folder)
    io.lock("{folder}/", 0s)
  } catch e {
    fail Problem {
      message: if e.reason is :busy {
        "that lawn is already open elsewhere"
      } else {
        "can't open the lawn: {e}"
      },
    }
  }
}

pub fn load(folder: Path) -> Plan fails Problem {
  // What's loaded is saved over the file, so a new lawn is started only if there's no file.
  claim if succeeds {
    (any io.read(path) returned contents {
      path == plan_path(folder) and identical(result, Plan.decode(contents))
    }) or any io.read(path) failed e { path == plan_path(folder) and e.reason is :missing }
  }

  contents = io.read(plan_path(folder)) catch e {
    if e.reason is :missing { return Plan.starter() }
    fail Problem { message: "can't read the lawn: {e}" }
  }

  Plan.decode(contents) catch Damaged { reason } {
    fail Problem { message: "{plan_file} is damaged: {reason}" }
  }
}

// Says whether the old map has been removed for good, or found to be right for `lawn`.
spec fn is_map_safe(folder: Path, lawn: Lawn) -> Bool {
  (any io.remove(path, durable) returned _ { path == map_path(folder) and durable })
    or any io.read(path) returned contents {
      path == map_path(folder) and contents == lawn.numbered_map()
    }
}

// The plan goes first. If the program dies in between, the next run saves the map from it.
pub fn save(folder: Path, lawn: Lawn) {
  claim if succeeds {
    any io.save(path, contents) returned _ {
      path == plan_path(folder) and contents == lawn.plan.encode()
    }
  }

  claim if succeeds {
    any io.save(path, contents) returned _ {
      path == map_path(folder) and contents == lawn.numbered_map()
    }
  }

  // Nothing is written beside a map that's wrong for it, unless removing that has failed.
  claim before io.save(_, _) {
    is_map_safe(folder, lawn) or any io.remove(path) failed _ { path == map_path(folder) }
  }

  // The new map is never put beside the old plan.
  claim before io.save(path, _) {
    path == plan_path(folder) or any io.save(earlier, _) returned _ { earlier == plan_path(folder) }
  }

  io.save(plan_path(folder), lawn.plan.encode())
  io.save(map_path(folder), lawn.numbered_map())
}
