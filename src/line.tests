import ./days { march }
import ./samples { sample_line }

fn numbers(line: Line) -> (List<Int>, List<Int>) {
  (line.open.map(it => it.question.number), line.waiting.map(it => it.number))
}

test "questions open in order, up to the limit" {
  expect numbers(sample_line(2, 0)) == ([], [])
  expect numbers(sample_line(2, 1)) == ([1], [])
  expect numbers(sample_line(2, 4)) == ([1, 2], [3, 4])
}

test "nothing opens before the claimant has chosen a limit" {
  expect numbers(sample_line(none, 2)) == ([], [1, 2])
}

test "a question's days are counted from when it opens, however long it has waited" {
  var line = sample_line(1, 2)
  line.limit = 2
  line.bring_up_next(march(17))
  expect line.open.map(it => it.dates.reply_by) == [march(15), march(31)]
}

test "a lower limit leaves open questions as they are" {
  var line = sample_line(3, 4)
  line.limit = 1
  line.bring_up_next(march(2))
  expect line.open == sample_line(3, 4).open and line.waiting.size == 1
}

test "a question is overdue from the day after its reply date" {
  open = copy sample_line(1, 1).open[0]
  expect not open.is_overdue(march(15))
  expect open.is_overdue(march(16))
}
