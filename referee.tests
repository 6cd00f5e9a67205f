test "an edit that backs off isn't committed until it has been tried again, at its old age" {
  var referee = Referee()
  referee.admit(4)
  for age in [0, 2, 3] { referee.record(Age(age), :made) }
  expect referee.next_retry() == 1 and referee.report.commit_order == [0]

  referee.back_off(3)
  referee.record(1, :made)
  expect referee.next_retry() == 3 and referee.report.commit_order == [0, 1, 2]

  referee.record(3, :made)
  expect referee.next_retry() is none
  expect referee.report
    == Report { commit_order: [0, 1, 2, 3], collisions: [Collision { winner: 1, loser: 3 }] }
}

test "a refusal is placed among the commits" {
  var referee = Referee()
  referee.admit(3)
  for age in [0, 2] { referee.record(Age(age), :made) }
  referee.record(1, :refused(:id_in_use))
  expect referee.next_retry() is none and referee.report.commit_order == [0, 2]
  expect referee.report.refused == [Refused { index: 1, reason: :id_in_use, commits_before: 1 }]
}

test "an edit that nobody has made isn't committed" {
  var referee = Referee()
  referee.admit(1)
  expect referee.next_retry() == 0 and referee.report == Report {}
}
