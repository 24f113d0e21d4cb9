// Limits the search for airlocks, whose ways can double with each door.
//
// The work is counted in checks of a door and not in time, so that a plan gets the same advice on
// any machine, and after an undo. Every trial that fails is counted, but only trying another way is
// ever refused. The rest of the search grows far more slowly, and always runs to its end.

// About a second's work. README.md gives this limit.
pub const max_door_checks = 2_000_000

pub type Allowance {
  door_count: Size,
  checks_left: Int,
  share: Int,
  // True once a way has been refused, so that better advice may exist.
  pub readonly has_run_out: Bool = false,
}

// A quarter as many checks again are shared evenly among the doors.
pub fn Allowance.new(checks: Int, door_count: Size) -> Allowance {
  Allowance { door_count, checks_left: checks, share: checks / 4 / max(door_count, 1) }
}

// The search for each door starts with at least that door's share, so that a hard part of a plan
// can't leave an easy part with nothing.
pub fn Allowance.start_on_a_door(edit self) { @checks_left = max(@checks_left, @share) }

// A trial of a plant checks all of its doors.
pub fn Allowance.count_failed_trial(edit self) { @checks_left -= @door_count }

// Returns false, and remembers that, if no checks are left.
pub fn Allowance.grant_another_way(edit self) -> Bool {
  if @checks_left <= 0 { @has_run_out = true }
  @checks_left > 0
}

test "a way is refused once the checks are spent, and the next door still gets its share" {
  var allowance = Allowance(80, door_count: 10)
  for _ in 0..7 { allowance.count_failed_trial() }
  expect allowance.grant_another_way()
  allowance.count_failed_trial()
  expect not allowance.has_run_out
  expect not allowance.grant_another_way() and allowance.has_run_out

  allowance.start_on_a_door()
  expect allowance.grant_another_way() and allowance.has_run_out
  allowance.count_failed_trial()
  expect not allowance.grant_another_way()
}
