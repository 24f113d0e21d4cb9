// A plan together with its review, and the versions to undo and redo.
import ./airlocks { Remedy }
import ./plan { Plan }
import ./review { Review }

// A drawing, and the advice that it took over from the one before.
data Version { drawing: Frozen<Plan>, standing: Frozen<List<Remedy>> }

// These are frozen because the interface copies its state for each key.
pub type Document {
  pub readonly drawing: Frozen<Plan>,
  pub readonly report: Frozen<Review>,
  // Counts the changes, undos and redos.
  pub readonly revision: Int = 0,
  standing: Frozen<List<Remedy>> = Frozen.of([]),
  past: List<Version> = [],
  future: List<Version> = [],
}
  // The pressures on the screen are never those of an earlier drawing.
  claim @report.value == Review.of(@drawing.value, @standing.value)
  // Saving goes by the revision, so no change may slip past it.
  claim every method {
    identical(@drawing, old @drawing) or @revision > old @revision
  }
  claim every method { @revision >= old @revision }

pub fn Document.new(take drawing: Plan) -> Document {
  Document { report: Frozen.of(Review.of(drawing)), drawing: Frozen.of(drawing) }
}

pub fn Document.change(edit self, change: fn(edit Plan)) {
  var next = copy @drawing.value
  change(edit next)
  if next == @drawing.value { return }
  standing = Frozen.of(@report.standing_advice(@drawing.value, next))
  @future.clear()
  @past.push(@switch_to(Version { drawing: Frozen.of(next), standing }))
}

// Returns false if there's nothing to undo.
pub fn Document.undo(edit self) -> Bool {
  earlier = @past.pop() else return false
  @future.push(@switch_to(earlier))
  true
}

// Returns false if there's nothing to redo.
pub fn Document.redo(edit self) -> Bool {
  later = @future.pop() else return false
  @past.push(@switch_to(later))
  true
}

// Returns the version that was replaced.
fn Document.switch_to(edit self, version: Version) -> Version {
  replaced = Version { drawing: @drawing, standing: @standing }
  (@drawing, @standing) = (version.drawing, version.standing)
  @report = Frozen.of(Review.of(@drawing.value, @standing.value))
  @revision += 1
  replaced
}
