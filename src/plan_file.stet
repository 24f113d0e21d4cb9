// Loads and saves the plan's file, and doesn't overwrite what someone else has put there.
import io
import ./document { Document }
import ./plan { Plan }
import ./plan_format

// The screen is frozen while a save waits for its turn.
const max_wait = 1s

pub data ChangedElsewhere {}

pub ChangedElsewhere is Shown {
  fn text(self) -> LogLine { "something else has changed the file" }
}

// What this run knows about the file.
pub type PlanFile {
  // What it may hold. There are two after a save that failed, since that may still have happened.
  known: List<Frozen<List<u8>>> = [],
  saved_revision: Int? = none,
}

// The plan is none if there's no such file yet.
pub fn load(path: Path) -> (PlanFile, Plan?) {
  // Only what has been read as a plan may be overwritten.
  claim if succeeds {
    every known in result.0.known {
      any plan_format.decode(contents) returned _ { known.value == contents }
    }
  }

  contents = io.read(path) catch io.Error { reason: :missing, .. } { return (PlanFile {}, none) }
  drawing = plan_format.decode(contents)
  (PlanFile { known: [Frozen.of(contents)], saved_revision: 0 }, drawing)
}

pub fn PlanFile.is_behind(self, work: Document) -> Bool { @saved_revision != work.revision }

pub fn PlanFile.save(edit self, path: Path, work: Document) {
  claim never uses files except [io.update]
  claim if succeeds and (old self).is_behind(work) { io.update returned _ }
  claim if fails { @saved_revision == old @saved_revision }

  if not @is_behind(work) { return }

  next = Frozen.of(plan_format.encode(work.drawing.value).into_bytes())
  io.update(path, wait: max_wait, found => {
    // The file is replaced only if it holds what this run read or wrote.
    claim if succeeds and found is some(contents) {
      (old @known).any(known => known.value == contents)
    }

    claim if succeeds { result == next.value }
    claim every known in @known { known == next or (old @known).has(known) }

    if found is some(contents) {
      current = @known.find_where(known => known.value == contents) else fail ChangedElsewhere {}
      @known = [@known[current]]
    } else {
      @known.clear()
    }

    @known.push(next)
    copy next.value
  })

  self = PlanFile { known: [next], saved_revision: work.revision }
}

// Something else may have replaced or removed the file since the last save. So before a changed
// drawing is let go of, it's saved once more.
pub fn PlanFile.save_at_end(edit self, path: Path, work: Document) {
  claim if succeeds and work.revision != 0 { io.update returned _ }

  if work.revision != 0 { @saved_revision = none }
  @save(path, work)
}
