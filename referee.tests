// Returns a referee with edits 0, 1 and 2 in seats 0, 1 and 2, and edit 3 still to come.
fn three_seated() -> Referee {
  var referee = Referee(4, 3)
  for seat in 0..3 { expect referee.deal(seat) == Age(seat) }
  referee
}

test "the younger edit backs off, whichever of the two had the element first" {
  var referee = three_seated()
  if each(true, false) { referee.contest(0, holder: 2) } else { referee.contest(2, holder: 0) }
  expect not referee.finish(2, none) and referee.finish(0, none)
  expect referee.report
    == Report { commit_order: [0], collisions: [Collision { winner: 0, loser: 2 }] }
}

test "a retry waits for the winner, and then beats an edit that began in the meantime" {
  var referee = three_seated()
  referee.contest(1, holder: 0)
  expect not referee.retry(1)
  expect referee.finish(0, none) and referee.deal(0) == 3
  expect referee.retry(1)
  referee.contest(1, holder: 3)
  expect referee.is_beaten(0) and not referee.is_beaten(1)
}

test "an edit that has finished or is backing off beats nobody" {
  var referee = three_seated()
  referee.contest(1, holder: 0)
  referee.contest(1, holder: 2)
  expect referee.finish(0, none)
  referee.contest(2, holder: 0)
  expect not referee.is_beaten(2)
}

test "a refusal is placed among the commits" {
  var referee = three_seated()
  expect referee.finish(2, none) and referee.finish(0, :id_in_use) and referee.finish(1, none)
  expect referee.deal(0) == 3 and referee.deal(1) is none
  expect referee.report.commit_order == [2, 1]
  expect referee.report.refused == [Refused { index: 0, reason: :id_in_use, commits_before: 1 }]
}
