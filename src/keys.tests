import ./answers { rows_in }
import ./desk { Desk }
import ./example
import ./grid { Tile }
import ./plan { Door, Plan }
import ./plan_format
import ./sample_drawings {
  airlock, below, gowning_suite, mill_and_press, right_of, room, row_of, suite_of,
}
import ./plant

test "two rooms and a door are drawn from nothing" {
  var user = Desk(Plan())
  expect user.press("r→\rquiet hall\r").contains("quiet hall: grade D, +10 Pa")
  expect user.press("→→r→\r\rg").contains("Room 1: grade C, +20 Pa")
  expect user.press("←←←d").contains("│   D +10   ◄   C +20   │")
  expect user.press("h→k").contains("│   D +20   ▷░░░C +10░░░│")
  expect user.press("GGGnMill\r").contains("Mill: grade A, dusty")
}

test "a room is extended, cut and erased, and each is undone" {
  var user = Desk(row_of([:d]))
  for (keys, tiles) in [
    ("e←\r", 5),
    ("→→c→\r", 3),
    ("↓↓x", 1),
    ("u", 3),
    ("uu", 4),
    ("U", 5),
    ("r↓↓\x1b", 5),
  ] {
    _ = user.press(keys)
    expect user.state.drawing().floor.size == tiles
  }
}

fn Desk.name_at(self, tile: Tile) -> Text {
  @state.drawing().rooms[@state.drawing().room_at(tile)].name
}

test "a room that's cut twice gives three names" {
  var user = Desk(Plan())
  _ = user.press("r→→→→→→→\rHall\r←←c\r←←←←←←c\r")
  expect grid.rectangle(Tile(0, 0), Tile(7, 0)).map(tile => user.name_at(tile))
    == ["Hall", "Hall", "Hall", "Outside", "Hall (3)", "Hall (3)", "Outside", "Hall (2)"]
}

test "a piece of a piece is named after the piece" {
  var user = Desk(Plan())
  _ = user.press("r→→→→→→→→→\rHall\r")
  for x in [5, 8] { _ = user.press_at(:tile(Tile(x, 0)), "c\r") }
  expect [0, 6, 9].map(x => user.name_at(Tile(x, 0))) == ["Hall", "Hall (2)", "Hall (2) (2)"]
}

test "Delete erases a room, and new rooms take the lowest numbers that are free" {
  var user = Desk(Plan())
  for x in [0, 1] { _ = user.press_at(:tile(Tile(x, 0)), "r\r\r") }
  expect [0, 1].map(x => user.name_at(Tile(x, 0))) == ["Room 1", "Room 2"]
  _ = user.press_at(:tile(Tile(0, 0)), "\x1b[3~")
  for x in [2, 3] { _ = user.press_at(:tile(Tile(x, 0)), "r\r\r") }
  expect [0, 1, 2, 3].map(x => user.name_at(Tile(x, 0)))
    == ["Outside", "Room 2", "Room 1", "Room 3"]
}

test "spaces around a name are dropped, and spaces alone change nothing" {
  var user = Desk(suite_of([room("Store", :d)]))
  expect user.press("n   \r").contains("Store: grade D")
  expect user.press("u").contains("There's nothing to undo.")
  _ = user.press("n  Wet store \r")
  expect user.name_at(Tile(0, 0)) == "Wet store"
}

fn Desk.schedule(edit self) -> Text {
  _ = @press("w")
  @state.unwritten_schedule else panic("no pressures work")
}

test "erasing an airlock brings back the conflict that it settled, and u brings back the airlock" {
  var drawing = mill_and_press()
  y = each(1, 0)
  drawing.remove_door(right_of(2, 1))
  drawing.put_door(right_of(2, y), Door {})
  var user = Desk(drawing)
  expect user.press_at(:edge(right_of(2, y)), "a").contains("Pressures work")
  built = copy user.state.drawing()

  expect user.press("←x").contains("No pressures work") and user.state.drawing() == drawing
  expect user.press("w").contains("no schedule was written")
  expect user.state.unwritten_schedule is none
  expect user.press("u").contains("Pressures work") and user.state.drawing() == built
}

test "of rooms that share as much wall with an erased airlock, the one above gets its floor" {
  var drawing = suite_of([room("Wash", :d), airlock("Lock", :d, :plain), room("Store", :d)])
  for x in [2, 5] { drawing.remove_door(right_of(x, 1)) }
  drawing.add_room(room("Hall", :d), grid.rectangle(Tile(0, 3), Tile(8, 5)))
  drawing.add_room(room("Lab", :c), grid.rectangle(Tile(0, -3), Tile(8, -1)))
  for y in [-1, 2] { drawing.put_door(below(4, y), Door {}) }
  var user = Desk(drawing)
  expect user.press_at(:tile(Tile(4, 1)), "x").contains("Lab: grade C")
  expect rows_in(user.schedule()) == ["door,Lab,C,20,Hall,D,10,10"]
}

test "an erased airlock that has most of its wall on the outside becomes outside" {
  var user = Desk(gowning_suite(:cascade))
  expect user.press_at(:tile(Tile(4, 1)), "x").contains("Outside: grade U")
  expect rows_in(user.schedule())
    == ["door,Lobby,U,0,Outside,U,0,0", "door,Corridor,D,10,Outside,U,0,10"]
}

test "a pressure is fixed, refused and freed" {
  var user = Desk(row_of([:d]))
  expect user.press("p -5\r").contains("fixed at -5 Pa")
  expect user.press("p{each("1.5", "100001", "99999999999999999999", "x")}\r")
    .contains("Type a whole number")
  expect user.press("\x1b").contains("fixed at -5 Pa")
  expect user.press("p\r").contains("R1: grade D, +10 Pa")
}

test "t goes round an airlock's kinds, and u goes back" {
  var user = Desk(gowning_suite(:plain))
  expect user.press("→→→→→→").contains("Gowning: grade D, plain airlock, +10 Pa")
  expect user.press("t").contains("Gowning: grade D, cascade airlock, +10 Pa")
  expect user.press("t").contains("Gowning: grade D, bubble airlock, +15 Pa")
  expect user.press("t").contains("No pressures work")
  expect user.press("u").contains("Gowning: grade D, bubble airlock, +15 Pa")
  expect plan_format.decode(plan_format.encode(user.state.drawing())) == gowning_suite(:bubble)
  expect user.press("tt").contains("plain airlock")
}

test "t changes nothing in another room, or at an airlock's wall" {
  var user = Desk(gowning_suite(:bubble))
  expect user.press(each("t", "→→→→→t", "→→→→→→→→→→→t")).contains("Only an airlock has a kind")
  expect user.state.drawing() == gowning_suite(:bubble)
}

test "a room that k makes an airlock starts plain, whatever it was before" {
  var user = Desk(gowning_suite(:bubble))
  expect user.press("→→→→→→k").contains("Gowning: grade D, +10 Pa")
  expect user.press("kk").contains("Gowning: grade D, plain airlock")
}

test "a flow is set each way, and then left free" {
  var user = Desk(row_of([:d, :d]))
  expect user.press("→→→f").contains("5 Pa into R2, set to flow into R2")
  expect user.press("fh").contains("5 Pa into R1, set to flow into R1")
  expect user.press("f").contains("still air")
  expect user.press("x").contains("The wall between")
}

test "building the example's two airlocks settles it, and gives the schedule in README.md" {
  var user = Desk(example.tablet_factory())
  expect user.press("\t\t\t\t\ta").contains("No pressures work")
  expect user.press("\ta").contains("Pressures work")
  expect rows_in(user.schedule())[..4] == [
    "door,Outside,U,0,Warehouse,U,0,0",
    "hatch,Airlock 1,C,20,Warehouse,U,0,20",
    "hatch,Test lab,B,30,Airlock 1,C,20,10",
    "door,Test lab,B,30,Lab prep,C,20,10",
  ]
}

test "an airlock gets the advised grade, or the usual one where none is advised" {
  (fixed, airlock) = each(("55", "Airlock 1: grade D"), ("", "Airlock 1: grade C"))
  var user = Desk(row_of([:d, :c]))
  screen = user.press("p{fixed}\r→→→a←")
  expect screen.contains(airlock) and screen.contains("Pressures work")
}

test "where one airlock isn't enough, the engineer can build two in a row" {
  var user = Desk(Plan())
  _ = user.press("r→→\r\rp60\r→d")
  expect user.state.report().findings.any(finding => finding.text.ends_with("try two in a row."))
  expect user.press("a").contains("◆")
  expect user.press("\x1b[Za").contains("Pressures work")
}

test "an airlock that doesn't fit is refused" {
  var user = Desk(Plan())
  expect user.press("r\r\r→→r\r\r←da").contains("Neither side has a tile to spare")
  expect user.state.drawing().rooms.size == 3 and user.state.drawing().doors.size == 1
}

test "a key that can't act says why, and changes nothing" {
  (key, notice) = each(
    ("g", "into a room"),
    ("e", "into a room"),
    ("t", "Only an airlock has a kind"),
    ("d", "onto a wall"),
    ("a", "onto a door"),
    ("x", "to erase"),
    ("u", "to undo"),
  )
  var user = Desk(Plan())
  expect user.press(key).contains(notice) and user.state.drawing() == Plan()
  expect not user.press("→").contains(notice)
}

test "in a plan that has just been opened, there's no redo, route or flag to go to" {
  (key, notice) = each(
    ("U", "There's nothing to redo."),
    ("v", "There are no routes yet. Press s or m to trace one."),
    ("X", "Press v to show the route first."),
    ("\t", "Nothing is flagged."),
  )
  var user = Desk(suite_of([room("Store", :d)]))
  expect user.press(key).contains(notice)
}

test "the sheet's last wall can have a door, and the cursor stops there" {
  var drawing = Plan()
  drawing.add_room(room("Store", :d), [Tile(1_000_000, 0)])
  var user = Desk(drawing)
  expect user.press("→d→").contains("That's the end of the sheet.")
  expect user.state.cursor == :edge(right_of(1_000_000, 0))
  expect rows_in(user.schedule()) == ["door,Store,D,10,Outside,U,0,10"]
}

test "a skip is flagged while it's traced, and stays flagged when the route is hidden" {
  var user = Desk(row_of([:d, :b]))
  flagged = "│    R1     !    R2     │"
  expect not user.press("s→").contains(flagged)
  expect user.press("→").contains(flagged)
  expect not user.press("\x7f").contains(flagged)
  expect user.press("→\r").contains("Showing Route 1 (staff)")
  hidden = user.press("v")
  expect hidden.contains(flagged) and not hidden.contains("•")
  expect not user.press("G").contains(flagged)
  expect user.press("u").contains(flagged)
  expect not user.press("vX").contains(flagged) and user.state.drawing().routes.is_empty()
}

test "walls stop a route, and hatches stop staff" {
  var user = Desk(row_of([:d, :c]))
  expect user.press("→→→h←s↑").contains("no door that way")
  expect user.press("→").contains("Staff can't pass")
  expect user.press("\x7f\r").contains("at least one step")
  expect user.press("\x1bm→\r").contains("Showing Route 1 (materials)")
  expect not user.press("u").contains("Showing")
}

test "each rule can be changed, within its range" {
  var user = Desk(row_of([:d]))
  expect user.press("o\x1b[1;2C").contains("R1: grade D, +15 Pa")
  expect user.press("↓←↓←←←←←").contains("can't go so far")
  expect user.press("↓←←←←←").contains("can't go so far")
  expect user.press("→").contains("Least drop at an airlock's door          2 Pa")
  expect not user.press("↓→↓→→↓→→→↓←↓→\r").contains("Least drop")
  expect user.state.drawing().rules == plant.Rules {
    grade_drop: 15,
    dust_drop: 9,
    set_flow_drop: 1,
    airlock_drop: 2,
    max_across_door: 26,
    max_across_hatch: 27,
    highest: 63,
    lowest: -31,
    dusty_may_draw_dirt: false,
  }
}

test "the help fits a small terminal, and covers airlocks and the schedule" {
  var user = Desk(each(Plan(), row_of([:d]), gowning_suite(:plain)))
  help = user.press("?")
  expect not help.contains("…")
  for words in [
    "Arrows  move",
    "t    plain, cascade",
    "w      write the door schedule (.csv)",
    "(CAS)",
    "(BUB)",
    "(SNK)",
    "a route's fault / a warning",
  ] {
    expect help.contains(words)
  }
}

test "keys don't reach the drawing behind the help" {
  var user = Desk(row_of([:d]))
  expect user.press("?") == user.press("x")
  expect user.press("q").contains("R1: grade D") and not user.session.has_quit()
}

test "the hints and the rules cover airlocks, and fit a small terminal" {
  var user = Desk(gowning_suite(:plain))
  expect not user.press("").contains("cascade")
  hinted = user.press("→→→→→→")
  expect hinted.contains("t plain/cascade/bubble/sink") and hinted.contains("x erase")

  // Esc has to close the help for o to open the rules.
  _ = user.press("?")
  rules = user.press("\x1bo")
  expect rules.contains("Least drop at an airlock's door          5 Pa")
  expect rules.contains("A dusty room may draw dirtier air         yes")
}

test "w asks for a schedule wherever the cursor is, and isn't a step to undo" {
  var user = Desk(row_of([:d, :c]))
  _ = user.press("{each("", "→→→", "↑", "↑↑")}w")
  expect user.state.unwritten_schedule?.ends_with("\ndoor,R2,C,20,R1,D,10,10\n") == true
  expect user.press("u").contains("nothing to undo")
}

test "flags don't stop a schedule" {
  var user = Desk(row_of([:d, :b]))
  expect user.press("s→→\rw").contains("1 flag") and user.state.unwritten_schedule is not none
}

test "w does nothing while outlining, tracing or in a dialog" {
  var user = Desk(row_of([:d, :c]))
  _ = user.press("{each("r", "e", "c", "s", "m", "n", "p", "o", "?")}w")
  expect user.state.unwritten_schedule is none and user.state.mode is not :moving
}

const every_key = "←→↑↓←→↑↓←→↑↓\r\r\r\t\t\x7f\x1brecnpgGktdhfaxsmvXwouU?5-"

test "no run of keys panics, its plan can be read back, and undo leads to the start" (
  choices: List<u8>,
) {
  var user = Desk(example.tablet_factory(), (40, 12))
  keys = every_key.char_list()
  for choice in choices { _ = user.press("{keys[choice % keys.size]}") }
  expect plan_format.decode(plan_format.encode(user.state.drawing())) == user.state.drawing()
  while user.state.work.undo() {}
  expect user.state.drawing() == example.tablet_factory()
}
