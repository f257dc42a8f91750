// A lawn's folder, which holds its plan and the numbered map of its best route.
import file_changes { Snapshot }
import file_details
import io
import ./lawn { Lawn }
import ./plan { Damaged, Plan }

pub const plan_file = "lawn.json"
pub const map_file = "numbered-map.txt"

pub const link_notice =
  "The map's link was replaced. The copy it pointed to won't be kept up to date."

fn plan_path(folder: Path) -> Path { "{folder}/{plan_file}" }
fn map_path(folder: Path) -> Path { "{folder}/{map_file}" }

pub data Problem { message: Text }

// Makes the folder if it's new, and keeps other copies of the program out of it. The lock goes with
// the folder if that's renamed, and other programs ignore it, so a save can't rely on it.
pub fn lock(folder: Path) -> io.Lock fails Problem {
  {
    io.make_folders(folder)
    io.lock("{folder}/", 0s)
  } catch e {
    fail Problem {
      message: if e.reason is :busy {
        "that lawn is already open elsewhere"
      } else {
        "can't open the lawn: {e}"
      },
    }
  }
}

// What a window remembers of its folder from one save to the next.
pub type Memory {
  // The plans that it may save over, as `encode` gives them. That's the one that it last read or
  // wrote, or none if there was no file. After a write that failed there are two.
  plan_texts: Frozen<List<Text?>>,
  // Whether it has removed a link in the numbered map's place, even in a save that then failed.
  pub readonly has_replaced_link: Bool = false,
}

pub fn load(folder: Path) -> (Plan, Memory) fails Problem {
  // What's loaded is saved over the file, so a new lawn is started only if there's no file.
  claim if succeeds {
    (any io.read(path) returned contents {
      path == plan_path(folder)
        and identical(result.0, Plan.decode(contents))
        and result.1.plan_texts.value == [some(result.0.encode())]
    })
      or any io.read(path) failed e {
        path == plan_path(folder) and e.reason is :missing and result.1.plan_texts.value == [none]
      }
  }

  contents = io.read(plan_path(folder)) catch e {
    if e.reason is :missing {
      return (Plan.starter(), Memory { plan_texts: Frozen.of([none]) })
    }

    fail Problem { message: "can't read the lawn: {e}" }
  }

  plan = Plan.decode(contents) catch Damaged { reason } {
    fail Problem { message: "{plan_file} is damaged: {reason}" }
  }

  memory = Memory { plan_texts: Frozen.of([plan.encode()]) }
  (plan, memory)
}

// ## Saving

// Why a save failed.
pub type Cause = changed_elsewhere | disk(io.Error)

pub data NotSaved { cause: Cause, may_leave_old_map: Bool }

pub NotSaved is Shown {
  fn text(self) -> Text {
    match @cause {
      :changed_elsewhere => "the lawn was changed elsewhere, and the map there may be out of date"
      :disk(error) if @may_leave_old_map => "the numbered map may be out of date ({error})"
      :disk(error) => "{error}"
    }
  }
}

// A save has four steps. The old map goes before the plan is written and the new one comes after,
// so a failure or a crash leaves no wrong map. Each step's claims are here, under its name, because
// they depend on what the steps before it did.
pub fn save(folder: Path, lawn: Lawn, edit memory: Memory) fails NotSaved {
  // 1. `check_plan` is asked about this save, and with what the window remembered before it.
  claim every Memory.check_plan(earlier, checked, wanted) returned _ {
    identical(earlier, old memory) and checked == folder and wanted == lawn.plan.encode()
  }

  // 2. `remove_wrong_map` does nothing to the map of a lawn that she hasn't seen, and a failure
  // warns of the old map just if that may be wrong.
  claim before io.remove(path, _) { path == map_path(folder) and Memory.check_plan returned _ }
  claim if fails NotSaved(failure) { failure.may_leave_old_map == not is_map_safe(folder, lawn) }

  // 3. `write_plan` replaces only the file that was checked.
  claim before Snapshot.replace_if_unchanged(file, path, _) {
    path == plan_path(folder)
      and any Memory.check_plan returned found { identical(found.file, file) }
  }

  // It doesn't write beside a map that's wrong, unless looking that up or removing it failed.
  claim before Snapshot.replace_if_unchanged(_, _, _) {
    is_map_safe(folder, lawn)
      or map_link(folder) failed _
      or any io.remove(path) failed _ { path == map_path(folder) }
  }

  // But no trouble with the map costs her the plan.
  claim Snapshot.replace_if_unchanged called
    or Memory.check_plan failed _
    or was_plan_right(folder, lawn)

  // A plan that's refused isn't remembered, so it's refused again.
  claim every known in memory.plan_texts {
    known == lawn.plan.encode() or (old memory).plan_texts.has(known)
  }

  claim if succeeds { memory.plan_texts.value == [some(lawn.plan.encode())] }

  // 4. `write_map` never writes beside the old plan, over a map that's right, or to a link.
  claim before io.save(path, _) {
    path == map_path(folder) and Snapshot.replace_if_unchanged returned _
  }

  claim before io.save(_, _) { not was_map_right(folder, lawn) }
  claim before io.save(_, _) { last map_link(folder) returned none }

  // As a whole, a save succeeds only with both files right. If they already were, only a bad disk
  // fails it. It has no other way to change a file.
  claim if succeeds {
    was_plan_right(folder, lawn) or was_plan_written(folder, lawn)
  }

  claim if succeeds { was_map_right(folder, lawn) or was_map_written(folder, lawn) }
  claim if fails {
    not was_plan_right(folder, lawn) or not was_map_right(folder, lawn) or io.sync_parent failed _
  }

  claim never uses files except [
    files.read,
    io.remove,
    Snapshot.replace_if_unchanged,
    io.save,
    io.sync_parent,
  ]

  // The slow work comes first, so that there's little time for the lawn to change after the check.
  (plan_text, map_text) = (lawn.plan.encode(), lawn.numbered_map())
  found = memory.check_plan(folder, plan_text) catch cause {
    fail NotSaved { cause, may_leave_old_map: true }
  }

  old_map = memory.remove_wrong_map(folder, map_text)
  {
    memory.write_plan(folder, plan_text, found, old_map)
    if old_map is not :right { write_map(folder, map_text) }
  } catch cause {
    fail NotSaved { cause, may_leave_old_map: old_map is :may_be_wrong }
  }
}

// ## The terms that a save's claims are stated in

// Says whether a file holds this plan, however it's laid out. A missing file holds none.
spec fn holds(file: Snapshot, plan_text: Text?) -> Bool {
  contents = file.bytes else return plan_text is none
  text = plan_text else return false
  contents == text.bytes or ((Plan.decode(contents).encode() == text) catch _ { false })
}

spec fn was_plan_right(folder: Path, lawn: Lawn) -> Bool {
  any Memory.check_plan(_, checked, _) returned found {
    checked == folder and found.plan_text == lawn.plan.encode()
  }
}

spec fn was_plan_written(folder: Path, lawn: Lawn) -> Bool {
  any Snapshot.replace_if_unchanged(_, path, contents) returned _ {
    path == plan_path(folder) and contents == lawn.plan.encode()
  }
}

spec fn was_map_right(folder: Path, lawn: Lawn) -> Bool {
  any has_map(checked, text) returned true { checked == folder and text == lawn.numbered_map() }
}

spec fn was_map_written(folder: Path, lawn: Lawn) -> Bool {
  any io.save(path, contents) returned _ {
    path == map_path(folder) and contents == lawn.numbered_map()
  }
}

// Says whether the old map has been removed for good, or found to be right for `lawn`.
spec fn is_map_safe(folder: Path, lawn: Lawn) -> Bool {
  was_map_right(folder, lawn)
    or any io.remove(path, durable) returned _ { path == map_path(folder) and durable }
}

// ## Step 1: check that lawn.json is this window's

// lawn.json as it was read, and the plan in it as `encode` gives it.
data Found { file: Snapshot, plan_text: Text? }

// Reads lawn.json, and fails unless it's a plan that this window remembers, or the one to be saved.
fn Memory.check_plan(self, folder: Path, wanted: Text) -> Found fails Cause {
  claim if succeeds {
    holds(result.file, result.plan_text)
      and (result.plan_text == wanted or @plan_texts.has(result.plan_text))
      and any file_changes.snapshot(path) returned latest {
        path == plan_path(folder) and identical(latest, result.file)
      }
  }

  file = file_changes.snapshot(plan_path(folder)) catch e { fail cause_of(e) }
  plan_text = @plan_text_in(file) catch _ { fail Cause.changed_elsewhere }
  if plan_text != wanted and not @plan_texts.has(plan_text) { fail Cause.changed_elsewhere }
  Found { file, plan_text }
}

// Decoding is slow, so that's spared if the text is known.
fn Memory.plan_text_in(self, file: Snapshot) -> Text? fails Damaged {
  claim if succeeds { holds(file, result) }

  contents = try file.bytes
  if contents.utf8() is some(text) and @plan_texts.has(text) { return text }
  Plan.decode(contents).encode()
}

// Another program may also change lawn.json while it's being read, or before it's replaced.
fn cause_of(take error: io.Error) -> Cause {
  if error.reason is :changed { :changed_elsewhere } else { :disk(error) }
}

// ## Step 2: remove the old map, unless it's right

type OldMap = right | removed | may_be_wrong

// This can't fail, since the plan has to be saved all the same, or her work would be lost. A
// symbolic link is never followed, so it's never right.
fn Memory.remove_wrong_map(edit self, folder: Path, map_text: Str) -> OldMap {
  link = map_link(folder) catch _ { return :may_be_wrong }
  if link != :symbolic and has_map(folder, map_text) { return :right }
  io.remove(map_path(folder)) catch _ {
    // A removal can fail after the name has gone, and she has to be told then too.
    left = map_link(folder) catch _ { none }
    if link is not none and left is none { @has_replaced_link = true }
    return :may_be_wrong
  }

  if link is not none { @has_replaced_link = true }
  :removed
}

// A map that can't be read isn't known to be right.
fn has_map(folder: Path, text: Str) -> Bool {
  claim result
    == any io.read(path) returned contents { path == map_path(folder) and contents == text.bytes }

  (io.read(map_path(folder)) == text.bytes) catch _ { false }
}

// A hard link counts, since a new map leaves its other name out of date in just the same way.
type Link = symbolic | hard

fn map_link(folder: Path) -> Link? fails io.Error {
  entry = try file_details.metadata(map_path(folder), follow: false)
  match entry.kind {
    :link => :symbolic
    :file if entry.links > 1 => :hard
    else => none
  }
}

// ## Step 3: write lawn.json

fn Memory.write_plan(edit self, folder: Path, plan_text: Text, found: Found, old_map: OldMap)
    fails Cause {
  // A write that fails may have gone through all the same, so the file may then hold either plan.
  @plan_texts = Frozen.of([found.plan_text, plan_text])
  {
    if old_map is :right and found.plan_text == plan_text {
      // There's nothing to write, but an earlier save may have failed at its last sync.
      io.sync_parent(plan_path(folder))
    } else {
      found.file.replace_if_unchanged(plan_path(folder), plan_text)
    }
  } catch e {
    fail cause_of(e)
  }

  // From now on, the plan that was found would be someone else's change.
  @plan_texts = Frozen.of([plan_text])
}

// ## Step 4: write the new map

fn write_map(folder: Path, map_text: Str) fails Cause {
  {
    // Step 2 may have failed to remove a link, and a save would then write to the helper's copy.
    if map_link(folder) is not none { fail io.error(map_path(folder), :link) }
    io.save(map_path(folder), map_text)
  } catch e {
    fail Cause.disk(e)
  }
}
