import ./sample_drawings { row_of }

test "the pressures follow each change, undo and redo" {
  var work = Document(row_of([:d]))
  work.change(drawing => drawing.rules.grade_drop = 15)
  expect work.report.verdict == :assigned([0, 15])
  expect work.undo() and work.report.verdict == :assigned([0, 10]) and not work.undo()
  expect work.redo() and work.report.verdict == :assigned([0, 15]) and not work.redo()
}

test "only a real change can be undone, and it ends what could be redone" {
  var work = Document(row_of([:d]))
  work.change(drawing => drawing.rules.grade_drop = 10)
  expect not work.undo()
  work.change(drawing => drawing.rules.grade_drop = 15)
  expect work.undo()
  work.change(drawing => drawing.rules.grade_drop = 20)
  expect not work.redo()
}
