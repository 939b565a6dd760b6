test "a run goes on only in our very next slot" {
  var run = CqRun()
  expect run.count_before(2) == 0
  run.note_sent(2)
  run.note_sent(4)
  expect run.count_before(6) == 2 and run.count_before(each(5, 7, 8)) == 0
  run.note_sent(8)
  expect run.count_before(10) == 1
}
