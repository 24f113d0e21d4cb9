// The commands that change rooms and doors. Each acts at the cursor, or says why it can't.
part of app

fn App.change(edit self, change: fn(edit Plan)) {
  @work.change(change)
  @finding = none
}

pub fn App.undo(edit self) {
  if not @work.undo() { fail Refusal.nothing_to_undo }
  (@finding, @shown_route) = (none, none)
}

pub fn App.redo(edit self) {
  if not @work.redo() { fail Refusal.nothing_to_redo }
  (@finding, @shown_route) = (none, none)
}

pub fn App.wall(self) -> Edge? {
  if @cursor is :edge(edge) and @drawing().is_wall(edge) { edge } else { none }
}

pub fn App.door(self) -> (Edge, Door)? {
  edge = try @wall()
  (edge, try @drawing().doors.get(edge))
}

pub fn App.room(self) -> Size? {
  room = @drawing().room_at(@cursor.near_tile())
  if room == outside or @wall() is not none { none } else { room }
}

pub fn App.start_outline(edit self, purpose: Outline) {
  if purpose is :extension and @room() is none { fail Refusal.needs_room }
  @mode = :outlining(@settle_on_tile(), purpose)
}

fn App.settle_on_tile(edit self) -> Tile {
  tile = @cursor.near_tile()
  if not tile.is_on_sheet() { fail Refusal.off_the_sheet }
  @cursor = :tile(tile)
  tile
}

pub fn App.finish_outline(edit self, corner: Tile, purpose: Outline) {
  tiles = grid.rectangle(corner, @cursor.near_tile())
  @mode = :moving
  match purpose {
    :extension => @change(drawing => drawing.give_tiles(drawing.room_at(corner), tiles))
    :cut => @change(drawing => drawing.give_tiles(outside, tiles))
    :new_room => {
      @change(
        drawing => drawing.add_room(Room { name: drawing.unused_name("Room"), grade: :d }, tiles)
      )
      @mode = :asking(:name, @drawing().room_at(corner))
    }
  }
}

pub fn App.ask(edit self, question: Question) {
  @mode = :asking(question, @room() else fail Refusal.needs_room)
}

// An empty answer keeps a name, and frees a pressure.
pub fn App.answer(edit self, question: Question, at: Size) {
  typed: Text = unicode.trim(@typed)
  match question {
    :name => if not typed.is_empty() {
      @work.rename(at, typed)
      @finding = none
    }
    :fixed_pressure => {
      fixed = if typed.to_int() is some(number) { Pascals.of(number) } else { none }
      if fixed is none and not typed.is_empty() { fail Refusal.bad_pressure }
      @change_room(at, room => room.fixed = fixed)
    }
  }

  @cancel()
}

pub fn App.cancel(edit self) {
  @mode = :moving
  @typed.clear()
  @notice.clear()
}

fn App.change_room(edit self, at: Size, change: fn(edit Room)) {
  @work.change_room(at, change)
  @finding = none
}

// Goes round the grades: to the next cleaner one, or with a `step` of -1 to the next dirtier.
pub fn App.next_grade(edit self, step: Int) {
  at = @room() else fail Refusal.needs_room
  @change_room(
    at,
    room => room.grade = Grade.all[(Int(room.grade) + step).floor_mod(Grade.all.size)],
  )
}

pub fn App.next_purpose(edit self) {
  at = @room() else fail Refusal.needs_room
  @change_room(at, room => room = Room {
    ..room,
    purpose: Purpose.all[(Int(room.purpose) + 1) % Purpose.all.size],
    kind: :plain,
  })
}

pub fn App.next_kind(edit self) {
  at = @room() else fail Refusal.needs_airlock
  if @drawing().rooms[at].purpose is not :airlock { fail Refusal.needs_airlock }
  @change_room(at, room => room.kind = AirlockKind.all[(Int(room.kind) + 1) % AirlockKind.all.size])
}

pub fn App.put_door(edit self, opening: Opening) {
  edge = @wall() else fail Refusal.needs_wall
  door = @drawing().doors.get(edge) else Door {}
  @change(drawing => drawing.put_door(edge, Door { ..door, opening }))
}

pub fn App.next_flow(edit self) {
  (edge, door) = @door() else fail Refusal.needs_door
  flow: Flow? = match door.flow {
    none => :forward
    some(:forward) => :backward
    some(:backward) => none
  }

  @change(drawing => drawing.put_door(edge, Door { ..door, flow }))
}

// Returns the airlock for a door where none is advised.
fn App.usual_airlock(self, edge: Edge) -> (Grade, AirlockKind) {
  (near, far) = @drawing().rooms_beside(edge)
  grade = airlocks.grades_between(@drawing().rooms[near].grade, @drawing().rooms[far].grade)[0]
  if @report().verdict is :impossible(_) { return (grade, :plain) }

  at = @drawing().doors.keys().find(edge) else panic("there's a door at this edge")
  as_drawn = List.filled(@drawing().doors.size, airlocks.Remedy.leave)
  (grade, airlocks.first_working_kind(@drawing().plant(), as_drawn, at, grade) else :plain)
}

pub fn App.build_airlock(edit self) {
  // Where an airlock is advised, that's the one that's built.
  claim if succeeds
      and old @cursor is :edge(edge)
      and (old @work).report.advised_airlock(edge) is some((grade, kind)) {
    airlock_site.is_built((old @work).drawing.value, @work.drawing.value, edge, grade, kind)
  }

  (edge, _) = @door() else fail Refusal.needs_door
  (grade, kind) = @report().advised_airlock(edge) else @usual_airlock(edge)
  built = airlock_site.build(@drawing(), edge, grade, kind) else fail Refusal.no_room_for_airlock
  @work.add_airlock(built, edge)
  @finding = none
}

pub fn App.erase(edit self) {
  // An airlock that has rooms on all sides leaves no piece of the outside in its place.
  claim if (old self).room() is some(at) and (old @work).drawing.value.is_inner_airlock(at) {
    every tile, room in (old @work).drawing.value.floor {
      room != at or @work.drawing.value.room_at(tile) != outside
    }
  }

  if @door() is some((edge, _)) { return @change(drawing => drawing.remove_door(edge)) }
  at = @room() else fail Refusal.nothing_to_erase
  @change(drawing => drawing.erase_room(at))
}

// Up and down choose a rule, and left and right change it.
pub fn App.adjust(edit self, dial: Dial, direction: Direction, pascals: Int) {
  @mode = :adjusting(Dial.all[(Int(dial) + direction.dy).floor_mod(Dial.all.size)])
  if direction.dx == 0 { return }
  rules = dial.turned(@drawing().rules, direction.dx * pascals) else fail Refusal.out_of_range
  @change(drawing => drawing.rules = rules)
}
