// Keeps the standing of a batch's edits, and commits them from the oldest to the youngest.
import ./editor { Refusal }

// An edit's place in its batch, so a lower number is older.
pub type Age = u32

// What became of a batch. Each edit is named by its place in the batch's list.
pub data Report {
  commit_order: List<Age> = [],
  refused: List<Refused> = [],
  collisions: List<Collision> = [],
}

// The edit was refused by the map as it was after the first `commits_before` commits.
pub data Refused { index: Age, reason: Refusal, commits_before: Size }

// Two edits wanted the same piece, and the loser backed off.
pub data Collision { winner: Age, loser: Age }

// Whether the report has each of the first `count` edits exactly once, and no others.
pub spec fn Report.has_each_once(self, count: Int) -> Bool {
  @commit_order.size + @refused.size == count
    and (every age in @commit_order { age < count })
    and (every each in @refused { each.index < count })
    and every age in 0..count {
      @commit_order.count(each => each == age) + @refused.count(each => each.index == age) == 1
    }
}

// Whether both lists are in order of age, and each refusal is placed after just the older commits.
pub spec fn Report.is_in_order(self) -> Bool {
  (every k in 1..@commit_order.size { @commit_order[k - 1] < @commit_order[k] })
    and (every k in 1..@refused.size { @refused[k - 1].index < @refused[k].index })
    and every each in @refused {
      each.commits_before == @commit_order.count(age => age < each.index)
    }
}

pub spec fn Report.has_older_winners(self) -> Bool {
  every collision in @collisions { collision.winner < collision.loser }
}

// How an edit's latest try ended. One that has been undone, or never made, has to be tried in its
// turn.
pub type Standing = made | refused(Refusal) | undone

pub type Referee {
  pub readonly standings: List<Standing> = [],  // There's one for each edit that has been admitted.
  pub readonly finished: Size = 0,  // The edits below this age are committed or refused for good.
  pub readonly report: Report = Report {},
}
  claim @report.has_each_once(@finished), @report.is_in_order(), @report.has_older_winners()

  // An edit that stands undone or refused isn't committed, and one that's reported as refused was.
  claim @finished <= @standings.size
  claim every age in 0..@finished { @standings[age] is not :undone }
  claim every age in @report.commit_order { @standings[age] is :made }
  claim every each in @report.refused {
    each.index < @finished and @standings[each.index] == :refused(each.reason)
  }

pub fn Referee.new() -> Referee { Referee {} }

// Takes on `count` more edits. Each has yet to be tried, so one that nobody makes isn't committed.
pub fn Referee.admit(edit self, count: Size) { @standings.grow_by(count, :undone) }

pub fn Referee.record(edit self, age: Age, standing: Standing) {
  require @finished <= age < @standings.size

  @standings[age] = standing
}

// Whether the report has this collision, and the loser has to be tried again.
pub spec fn Referee.has_beaten(self, winner: Int, loser: Int) -> Bool {
  @standings.get(loser) == :undone
    and any each in @report.collisions { each.winner == winner and each.loser == loser }
}

// Notes that the oldest unfinished edit has made a younger one back off.
pub fn Referee.back_off(edit self, loser: Age) {
  require @finished < loser < @standings.size

  claim @standings[loser] is :undone
  claim @report.collisions == old @report.collisions + [Collision { winner: Age(@finished), loser }]
  claim @finished == old @finished and @report.commit_order == old @report.commit_order

  @standings[loser] = :undone
  @report.collisions.push(Collision { winner: Age(@finished), loser })
}

// Forgets the edits that aren't finished, as if they had never been admitted.
pub fn Referee.dismiss_unfinished(edit self) {
  claim @standings.size == @finished == old @finished

  finished = @finished
  @standings.truncate(finished)
  @report.collisions.retain(collision => collision.loser < finished)
}

// Finishes edits in order of age, up to the first that has to be tried again, and returns that one.
pub fn Referee.next_retry(edit self) -> Age? {
  require @standings.size <= 1 << 32

  claim @standings == old @standings
  claim if result is some(age) {
    age == @finished and age < @standings.size and @standings[age] is :undone
  } else {
    @finished == @standings.size
  }

  while @finished < @standings.size {
    age = Age(@finished)
    match @standings[age] {
      :made => @report.commit_order.push(age)
      :refused(reason) => {
        @report.refused.push(Refused {
          index: age,
          reason,
          commits_before: @report.commit_order.size,
        })
      }
      :undone => return age
    }

    @finished += 1
  }

  none
}
