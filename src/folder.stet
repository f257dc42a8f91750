// A lawn's folder, which holds its plan and the numbered map of its best route.
import file_changes { Snapshot }
import file_details
import io
import ./lawn { Lawn }
import ./plan { Damaged, Plan }

pub const plan_file = "lawn.json"
pub const map_file = "numbered-map.txt"

pub const link_notice =
  "The map's link was replaced. The copy it pointed to won't be kept up to date."

fn plan_path(folder: Path) -> Path { "{folder}/{plan_file}" }
fn map_path(folder: Path) -> Path { "{folder}/{map_file}" }

pub data Problem { message: Text }

// Makes the folder if it's new, and keeps other copies of the program out of it. The lock goes with
// the folder if that's renamed, and other programs ignore it, so a save can't rely on it.
pub fn lock(folder: Path) -> io.Lock fails Problem {
  {
    io.make_folders(folder)
    io.lock("{folder}/", 0s)
  } catch e {
    fail Problem {
      message: if e.reason is :busy {
        "that lawn is already open elsewhere"
      } else {
        "can't open the lawn: {e}"
      },
    }
  }
}

// What a window remembers of its folder from one save to the next.
pub type Memory {
  // The lawn that it last read or wrote, as `encode` gives it, or none if there was no file. After
  // a write that failed there are two, since that may have gone through all the same.
  lawns: Frozen<List<Text?>>,
  // Whether it has removed a link in the numbered map's place, even in a save that then failed.
  pub readonly has_replaced_link: Bool = false,
}

pub fn load(folder: Path) -> (Plan, Memory) fails Problem {
  // What's loaded is saved over the file, so a new lawn is started only if there's no file.
  claim if succeeds {
    (any io.read(path) returned contents {
      path == plan_path(folder)
        and identical(result.0, Plan.decode(contents))
        and result.1.lawns.value == [some(result.0.encode())]
    })
      or any io.read(path) failed e {
        path == plan_path(folder) and e.reason is :missing and result.1.lawns.value == [none]
      }
  }

  contents = io.read(plan_path(folder)) catch e {
    if e.reason is :missing { return (Plan.starter(), Memory { lawns: Frozen.of([none]) }) }
    fail Problem { message: "can't read the lawn: {e}" }
  }

  plan = Plan.decode(contents) catch Damaged { reason } {
    fail Problem { message: "{plan_file} is damaged: {reason}" }
  }

  memory = Memory { lawns: Frozen.of([plan.encode()]) }
  (plan, memory)
}

// Says whether a file holds this lawn, however it's laid out. A missing file holds none.
spec fn holds(file: Snapshot, lawn: Text?) -> Bool {
  contents = file.bytes else return lawn is none
  text = lawn else return false
  contents == text.bytes or ((Plan.decode(contents).encode() == text) catch _ { false })
}

// Returns the lawn that a file holds. Decoding is slow, so that's spared if the text is known.
fn Memory.lawn_in(self, file: Snapshot) -> Text? fails Damaged {
  claim if succeeds { holds(file, result) }

  contents = try file.bytes
  if contents.utf8() is some(text) and @lawns.has(text) { return text }
  Plan.decode(contents).encode()
}

// Reads lawn.json, and fails unless it's a lawn that this window remembers, or the one to be saved.
fn Memory.check(self, folder: Path, wanted: Text) -> (Snapshot, Text?) fails io.Error {
  claim if succeeds {
    (file, found) = result
    holds(file, found)
      and (found == wanted or @lawns.has(found))
      and any file_changes.snapshot(path) returned latest {
        path == plan_path(folder) and identical(latest, file)
      }
  }

  file = file_changes.snapshot(plan_path(folder))
  found = @lawn_in(file) catch _ { fail io.error(plan_path(folder), :changed) }
  if found != wanted and not @lawns.has(found) { fail io.error(plan_path(folder), :changed) }
  (file, found)
}

spec fn was_plan_right(folder: Path, lawn: Lawn) -> Bool {
  any Memory.check(_, checked, _) returned (_, found) {
    checked == folder and found == lawn.plan.encode()
  }
}

spec fn was_map_right(folder: Path, lawn: Lawn) -> Bool {
  any has_map(checked, page) returned true { checked == folder and page == lawn.numbered_map() }
}

// Says whether the old map has been removed for good, or found to be right for `lawn`.
spec fn is_map_safe(folder: Path, lawn: Lawn) -> Bool {
  was_map_right(folder, lawn)
    or any io.remove(path, durable) returned _ { path == map_path(folder) and durable }
}

pub data NotSaved { cause: io.Error, may_leave_old_map: Bool }

pub NotSaved is Shown {
  fn text(self) -> Text {
    if @cause.reason is :changed {
      return "the lawn was changed elsewhere, and the map there may be out of date"
    }

    if @may_leave_old_map { "the numbered map may be out of date ({@cause})" } else { "{@cause}" }
  }
}

// The old map goes first and the new one comes last, so a failure or a crash leaves no wrong map.
// If the old one can't be removed, the plan is saved all the same, or her work would be lost.
pub fn save(folder: Path, lawn: Lawn, edit memory: Memory) fails NotSaved {
  claim if succeeds {
    was_plan_right(folder, lawn)
      or any Snapshot.replace_if_unchanged(_, path, contents) returned _ {
        path == plan_path(folder) and contents == lawn.plan.encode()
      }
  }

  claim if succeeds {
    was_map_right(folder, lawn) or any io.save(path, contents) returned _ {
      path == map_path(folder) and contents == lawn.numbered_map()
    }
  }

  // A map that's right isn't written, and if the plan is right too, only a bad disk fails the save.
  claim before io.save(_, _) { not was_map_right(folder, lawn) }
  claim if fails {
    not was_plan_right(folder, lawn) or not was_map_right(folder, lawn) or io.sync_parent failed _
  }

  // Only a lawn that she has seen is replaced, and nothing is done to the map of any other.
  claim every Memory.check(earlier, checked, wanted) returned _ {
    identical(earlier, old memory) and checked == folder and wanted == lawn.plan.encode()
  }

  claim before Snapshot.replace_if_unchanged(file, path, _) {
    path == plan_path(folder)
      and any Memory.check returned (checked, _) { identical(checked, file) }
  }

  claim before io.remove(path, _) { path == map_path(folder) and Memory.check returned _ }
  claim never uses files except [
    files.read,
    io.remove,
    Snapshot.replace_if_unchanged,
    io.save,
    io.sync_parent,
  ]

  // A lawn that's refused isn't remembered, so it's refused again.
  claim every known in memory.lawns { known == lawn.plan.encode() or (old memory).lawns.has(known) }
  claim if succeeds { memory.lawns.value == [some(lawn.plan.encode())] }

  // Nothing is written beside a map that's wrong for it, unless looking it up or removing it
  // failed.
  claim before Snapshot.replace_if_unchanged(_, _, _) {
    is_map_safe(folder, lawn)
      or map_link(folder) failed _
      or any io.remove(path) failed _ { path == map_path(folder) }
  }

  // The new map is never put beside the old plan.
  claim before io.save(path, _) {
    path == map_path(folder) and Snapshot.replace_if_unchanged returned _
  }

  // Nor is it written through a link, or over one.
  claim before io.save(_, _) { last map_link(folder) returned none }

  // A failure warns of the old map just if that may be wrong.
  claim if fails NotSaved(failure) { failure.may_leave_old_map == not is_map_safe(folder, lawn) }

  // No trouble with the map costs her the plan.
  claim Snapshot.replace_if_unchanged called
    or Memory.check failed _
    or was_plan_right(folder, lawn)

  // The slow work comes first, so that there's little time for the lawn to change after the check.
  (text, page) = (lawn.plan.encode(), lawn.numbered_map())
  (file, found) = memory.check(folder, text) catch cause {
    fail NotSaved { cause, may_leave_old_map: true }
  }

  var may_leave_old_map = false
  is_map_right = memory.remove_map_unless(folder, page) catch _ {
    may_leave_old_map = true
    false
  }

  {
    memory.lawns = Frozen.of([found, text])
    if is_map_right and found == text {
      // There's nothing to write, but an earlier save may have failed at its last sync.
      io.sync_parent(plan_path(folder))
    } else {
      file.replace_if_unchanged(plan_path(folder), text)
    }

    memory.lawns = Frozen.of([text])
    if is_map_right { return }
    if map_link(folder) is not none { fail io.error(map_path(folder), :link) }
    io.save(map_path(folder), page)
  } catch cause {
    fail NotSaved { cause, may_leave_old_map }
  }
}

// Returns true if the map is already `page`, and so stays. A symbolic link is never followed.
fn Memory.remove_map_unless(edit self, folder: Path, page: Str) -> Bool fails io.Error {
  link = map_link(folder)
  if link != :symbolic and has_map(folder, page) { return true }
  io.remove(map_path(folder)) catch e {
    // A removal can fail after the name has gone, and she has to be told then too.
    left = map_link(folder) catch _ { none }
    if link is not none and left is none { @has_replaced_link = true }
    fail e
  }

  if link is not none { @has_replaced_link = true }
  false
}

// A map that can't be read isn't known to be right.
fn has_map(folder: Path, page: Str) -> Bool {
  claim result
    == any io.read(path) returned contents { path == map_path(folder) and contents == page.bytes }

  (io.read(map_path(folder)) == page.bytes) catch _ { false }
}

// A hard link counts, since a new map leaves its other name out of date in just the same way.
type Link = symbolic | hard

fn map_link(folder: Path) -> Link? fails io.Error {
  entry = try file_details.metadata(map_path(folder), follow: false)
  match entry.kind {
    :link => :symbolic
    :file if entry.links > 1 => :hard
    else => none
  }
}
