// Deals out a batch's edits, settles their collisions, and records the order in which they commit.
import ./editor { Refusal }

// An edit's place in its batch, so a lower number is older.
pub type Age = u32

// What became of a batch. Each edit is named by its place in the batch's list.
pub data Report {
  commit_order: List<Age> = [],
  refused: List<Refused> = [],
  collisions: List<Collision> = [],
}

// The edit was refused by the map as it was after the first `commits_before` commits.
pub data Refused { index: Age, reason: Refusal, commits_before: Size }

// Two edits wanted the same element, and the loser backed off.
pub data Collision { winner: Age, loser: Age }

// The edit that a worker has in hand. Once it's beaten, it has to undo its work and start again.
pub data Seat { age: Age, beaten_by: Age? = none }

pub type Referee {
  edit_count: Size,
  next_age: Size = 0,
  pub readonly seats: List<Seat?>,
  pub readonly report: Report = Report {},
}
  // Only an older edit makes another back off. So the oldest never does, and no two edits wait for
  // each other to finish.
  claim every seat in @seats {
    if seat is some(held) and held.beaten_by is some(winner) { winner < held.age }
  }
  claim every collision in @report.collisions { collision.winner < collision.loser }

pub fn Referee.new(edit_count: Size, seat_count: Size) -> Referee {
  Referee { edit_count, seats: List.filled(seat_count, none) }
}

// Seats the oldest edit that hasn't begun, if there is one.
pub fn Referee.deal(edit self, seat: Size) -> Age? {
  require seat < @seats.size, @seats[seat] is none

  claim only_seat_changed(old @seats, @seats, seat)
  claim @seats[seat]?.age == result and not @is_beaten(seat)
  claim @report.commit_order == old @report.commit_order

  if @next_age == @edit_count { return none }
  age = Age(@next_age)
  @next_age += 1
  @seats[seat] = Seat { age }
  age
}

// Settles a collision between the edit at `seat` and the one that holds an element that it needs.
// If the holder has finished, it's only releasing its claims, and neither has to back off.
pub fn Referee.contest(edit self, seat: Size, holder: Age) {
  require seat < @seats.size, @seats[seat] is not none

  claim @report.commit_order == old @report.commit_order
  claim @seats.size == old @seats.size
  claim every k in 0..@seats.size { @seats[k]?.age == (old @seats)[k]?.age }
  claim every k in 0..@seats.size {
    if (old self).is_beaten(k) { @is_beaten(k) }
  }

  // The younger of the two backs off, unless the claimant is already doing so.
  claim if (old @seats)[seat] is some(claimant) and claimant.beaten_by is none {
    if (old self).seat_of(holder) is some(other) {
      @is_beaten(seat) == (holder < claimant.age)
        and @is_beaten(other) == (claimant.age < holder or (old self).is_beaten(other))
    } else {
      @seats == old @seats
    }
  }

  claimant = @seats[seat] else panic("the claimant is seated")
  if claimant.beaten_by is not none { return }
  other = @seat_of(holder) else return
  if claimant.age == holder { return }

  (loser_seat, loser, winner) = if holder < claimant.age {
    (seat, claimant.age, holder)
  } else {
    (other, holder, claimant.age)
  }

  if @is_beaten(loser_seat) { return }
  @seats[loser_seat] = Seat { age: loser, beaten_by: winner }
  @report.collisions.push(Collision { winner, loser })
}

// Commits the edit at `seat`, or records its refusal, and empties the seat. If the edit has been
// beaten, it does nothing and returns false.
pub fn Referee.finish(edit self, seat: Size, refusal: Refusal?) -> Bool {
  require seat < @seats.size, @seats[seat] is not none

  claim result == not (old self).is_beaten(seat)
  claim only_seat_changed(old @seats, @seats, seat)
  claim if result { @seats[seat] is none } else { identical(self, old self) }
  claim if result and refusal is none and (old @seats)[seat] is some(held) {
    @report.commit_order == old @report.commit_order + [held.age]
  } else {
    @report.commit_order == old @report.commit_order
  }

  held = @seats[seat] else panic("the edit is seated")
  if held.beaten_by is not none { return false }

  if refusal is some(reason) {
    commits_before = @report.commit_order.size
    @report.refused.push(Refused { index: held.age, reason, commits_before })
  } else {
    @report.commit_order.push(held.age)
  }

  @seats[seat] = none
  true
}

// Lets a beaten edit start again, once its winner has finished. So an edit loses to each older one
// at most once.
pub fn Referee.retry(edit self, seat: Size) -> Bool {
  require seat < @seats.size, @is_beaten(seat)

  claim only_seat_changed(old @seats, @seats, seat)
  claim @seats[seat]?.age == (old @seats)[seat]?.age
  claim @report.commit_order == old @report.commit_order
  claim result == not @is_beaten(seat)
  claim if (old @seats)[seat]?.beaten_by is some(winner) {
    result == (old @seats).all(other => other?.age != winner)
  }

  held = @seats[seat] else panic("the edit is seated")
  if held.beaten_by is some(winner) and @seat_of(winner) is not none { return false }
  @seats[seat] = Seat { age: held.age }
  true
}

pub fn Referee.is_beaten(self, seat: Size) -> Bool {
  require seat < @seats.size

  @seats[seat]?.beaten_by is not none
}

fn Referee.seat_of(self, age: Age) -> Size? {
  claim if result is some(k) {
    k < @seats.size and @seats[k]?.age == age
  } else {
    @seats.all(seat => seat?.age != age)
  }

  @seats.find_where(seat => seat?.age == age)
}

spec fn only_seat_changed(before: [Seat?], after: [Seat?], seat: Int) -> Bool {
  after.size == before.size and every k in 0..after.size { k == seat or after[k] == before[k] }
}
