// A lawn's folder, which holds its plan and the numbered map of its best route.
import io
import ./lawn { Lawn }
import ./plan { Damaged, Plan }

pub const plan_file = "lawn.json"
pub const map_file = "numbered-map.txt"

pub data Problem { message: Text }

// Makes the folder if it's new, and keeps out other copies of the program, which would save over
// this one's work.
pub fn lock(folder: Path) -> io.Lock fails Problem {
  {
    io.make_folders(folder)
    io.lock("{folder}/", 0s)
  } catch e {
    fail Problem {
      message: if e.reason is :busy {
        "that lawn is already open elsewhere"
      } else {
        "can't open the lawn: {e}"
      },
    }
  }
}

pub fn load(folder: Path) -> Plan fails Problem {
  contents = io.read("{folder}/{plan_file}") catch e {
    if e.reason is :missing { return Plan.starter() }
    fail Problem { message: "can't read the lawn: {e}" }
  }

  Plan.decode(contents) catch Damaged { reason } {
    fail Problem { message: "{plan_file} is damaged: {reason}" }
  }
}

// The plan goes first. If the program dies in between, the next run saves the map from it.
pub fn save(folder: Path, lawn: Lawn) {
  io.save("{folder}/{plan_file}", lawn.plan.encode())
  io.save("{folder}/{map_file}", lawn.numbered_map())
}
