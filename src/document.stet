// A plan together with its review, and the versions to undo and redo.
import ./airlocks { Advice }
import ./grid { Edge }
import ./plan { Plan, Room }
import ./review { Review }
import ./standing_advice { Change }

// A drawing, and the advice that it took over from the one before.
data Version { drawing: Frozen<Plan>, standing: Frozen<Advice> }

// These are frozen because the interface copies its state for each key.
pub type Document {
  pub readonly drawing: Frozen<Plan>,
  pub readonly report: Frozen<Review>,
  // Counts the changes, undos and redos.
  pub readonly revision: Int = 0,
  standing: Frozen<Advice> = Frozen.of(Advice {}),
  past: List<Version> = [],
  future: List<Version> = [],
}
  // The pressures on the screen are never those of an earlier drawing.
  claim @report.value == Review.of(@drawing.value, @standing.value)
  // Saving goes by the revision, so no change may slip past it.
  claim every method {
    identical(@drawing, old @drawing) or @revision > old @revision
  }
  claim every method { @revision >= old @revision }

pub fn Document.new(take drawing: Plan) -> Document {
  Document { report: Frozen.of(Review.of(drawing)), drawing: Frozen.of(drawing) }
}

// Changes the floor, the doors, the routes or the rules.
pub fn Document.change(edit self, change: fn(edit Plan)) {
  var next = copy @drawing.value
  change(edit next)
  @move_on_to(next, :other)
}

// `built` is the drawing with a new airlock at the door at `edge`.
pub fn Document.add_airlock(edit self, take built: Plan, edge: Edge) {
  @move_on_to(built, :airlock_built(edge))
}

// Changes a room's grade, purpose, kind or fixed pressure.
pub fn Document.change_room(edit self, room: Size, change: fn(edit Room)) {
  var next = copy @drawing.value
  next.change_room(room, change)
  @move_on_to(next, :room_settings)
}

pub fn Document.rename(edit self, room: Size, name: Str) {
  // The pressures, the chain and the advice are worked out from these two alone.
  claim @drawing.value.plant() == (old @drawing).value.plant() and @standing == old @standing

  var next = copy @drawing.value
  next.change_room(room, each => each.name = name)
  @move_on_to(next, :rename)
}

fn Document.move_on_to(edit self, take next: Plan, change: Change) {
  if next == @drawing.value { return }
  standing =
    standing_advice.outlasting(change, @drawing.value, next, @standing.value, shown: @report.advice)
  @future.clear()
  @past.push(@switch_to(Version { drawing: Frozen.of(next), standing: Frozen.of(standing) }))
}

// Returns false if there's nothing to undo.
pub fn Document.undo(edit self) -> Bool {
  earlier = @past.pop() else return false
  @future.push(@switch_to(earlier))
  true
}

// Returns false if there's nothing to redo.
pub fn Document.redo(edit self) -> Bool {
  later = @future.pop() else return false
  @past.push(@switch_to(later))
  true
}

// Returns the version that was replaced.
fn Document.switch_to(edit self, version: Version) -> Version {
  replaced = Version { drawing: @drawing, standing: @standing }
  (@drawing, @standing) = (version.drawing, version.standing)
  @report = Frozen.of(Review.of(@drawing.value, @standing.value))
  @revision += 1
  replaced
}
