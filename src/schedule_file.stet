// Writes the door schedule beside the plan, and replaces nothing but an earlier schedule.
import io
import system { FileName, Setting }
import ./schedule

// The screen is frozen while a write waits for its turn.
const max_wait = 1s

pub type Obstacle = no_name | same_name_as_plan | other_file(FileName)

pub Obstacle is Shown {
  fn text(self) -> Text {
    match self {
      :no_name => "the plan has no file name"
      :same_name_as_plan => "it would have the plan's own name"
      :other_file(name) => "move or delete {name}, which holds other data"
    }
  }
}

// Returns the name of the file that it wrote, without its folder.
pub fn save(plan_name: Setting, text: Str) -> FileName {
  claim never uses files except [io.update]
  claim if succeeds { io.update returned _ }

  plan_path: Path = "{plan_name}"
  path: Path = "{plan_name.with_extension("csv") else fail Obstacle.no_name}"
  name = path.name() else fail Obstacle.no_name

  // This goes by the name, since a new plan may not be on the disk yet.
  if plan_path.name() == name { fail Obstacle.same_name_as_plan }

  io.update(path, wait: max_wait, found => {
    claim if succeeds and found is some(contents) { schedule.is_schedule(contents) }
    claim if succeeds { result == text.bytes }

    if found is some(contents) and not schedule.is_schedule(contents) {
      fail Obstacle.other_file(name)
    }

    copy text.bytes
  })

  name
}
