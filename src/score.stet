// How closely the hand passes each object, and what that's worth.
import ./hand { Hand, hand_width }
import ./road { wrist_column }
import ./scenery { Object }

pub const best_points = 100

// A negative number of rows means that the hand touched the object.
pub table points(rows_clear: Int) -> Size {
  0    => best_points
  1    => 50
  2    => 25
  3    => 10
  else => 0
}

pub proof fn closer_is_never_worth_less(near: Int, far: Int) {
  require 0 <= near <= far

  claim points(near) >= points(far)
}

// Returns the rows that are clear between the object and column `x` of the hand, or none if that
// column isn't over the object.
pub fn rows_clear_at(object: Object, flier: Hand, traveled: Size, x: Int) -> Int? {
  object_rows = try object.kind.rows_at(traveled + wrist_column + x - object.place)
  flier.underside(x).floor_div(2) - object_rows
}

// The fingertips haven't reached it.
spec fn is_ahead(object: Object, traveled: Int) -> Bool {
  object.place >= traveled + wrist_column + hand_width
}

// The wrist has left it.
spec fn is_behind(object: Object, traveled: Int) -> Bool {
  object.place + object.kind.width() <= traveled + wrist_column
}

// Returns the fewest rows that are clear under any part of the hand, or none if no part is over the
// object.
pub fn rows_clear(object: Object, flier: Hand, traveled: Size) -> Int? {
  claim (result is none) == (is_ahead(object, traveled) or is_behind(object, traveled))
  claim every x in 0..hand_width {
    if rows_clear_at(object, flier, traveled, x) is some(rows) {
      result is some(fewest) and fewest <= rows
    }
  }

  claim result is none
    or any x in 0..hand_width { result == rows_clear_at(object, flier, traveled, x) }

  // Nearly every object is nowhere near the hand.
  distance = object.place - traveled - wrist_column
  if not (-object.kind.width() < distance < hand_width) { return none }

  var fewest: Int? = none
  for x in 0..hand_width {
    rows = rows_clear_at(object, flier, traveled, x) else continue
    fewest = min(rows, fewest else rows)
  }

  fewest
}

// `passing` and `scored` hold the fewest rows that have been left clear.
pub type Mark = ahead | passing(Int) | scored(Int)

// Returns the mark once `clear` rows have been seen to be clear, or the hand to be elsewhere.
pub fn Mark.after(self, clear: Int?) -> Mark {
  // A score is final, and is only given once the hand has been over the object and has left it.
  claim if self is :scored(_) { result == self }
  claim if self is :ahead { result.points() == 0 }
  claim if self is :passing(fewest) and clear is none { result == :scored(fewest) }

  // Until then, it keeps the smallest number that it has seen.
  claim if self is :ahead and clear is some(rows) { result == :passing(rows) }
  claim if self is :passing(fewest) and clear is some(rows) {
    result is :passing(kept)
      and kept <= fewest
      and kept <= rows
      and (kept == fewest or kept == rows)
  }

  match (self, clear) {
    (:ahead, some(rows)) => :passing(rows)
    (:passing(fewest), some(rows)) => :passing(min(fewest, rows))
    (:passing(fewest), none) => :scored(fewest)
    (:ahead, none) | (:scored(_), _) => self
  }
}

// The table that the player is shown.
spec fn worth(mark: Mark) -> Int {
  match mark {
    :scored(0) => 100
    :scored(1) => 50
    :scored(2) => 25
    :scored(3) => 10
    else => 0
  }
}

pub fn Mark.points(self) -> Size {
  claim result == worth(self)
  claim result <= best_points

  if self is :scored(fewest) { points(fewest) } else { 0 }
}

pub data Target { object: Object, mark: Mark = :ahead }

pub type Scorecard { pub readonly targets: List<Target> }

pub fn Scorecard.new(objects: [Object]) -> Scorecard {
  claim result.targets.size == objects.size and result.total() == 0
  claim every i in 0..objects.size {
    result.targets[i].object == objects[i] and result.targets[i].mark is :ahead
  }

  Scorecard { targets: objects.map(object => Target { object }) }
}

// There's no running total, so no object can be added to it twice.
pub fn Scorecard.total(self) -> Int {
  claim result == @targets.sum(target => worth(target.mark))
  claim 0 <= result <= best_points * @passed_count() <= @best_possible()

  @targets.sum(target => target.mark.points())
}

pub fn Scorecard.passed_count(self) -> Int { @targets.count(target => target.mark is :scored(_)) }

// Returns the fewest rows that were left clear above the object that was scored last, or none until
// one is scored. The targets are in the order that they're passed, as Trip claims.
pub fn Scorecard.last_result(self) -> Int? {
  claim (result is none) == every target in @targets { target.mark is not :scored(_) }
  claim if result is some(fewest) {
    any i in 0..@targets.size {
      @targets[i].mark == :scored(fewest)
        and every later in i + 1..@targets.size { @targets[later].mark is not :scored(_) }
    }
  }

  for target in reverse @targets {
    if target.mark is :scored(fewest) { return fewest }
  }

  none
}

// The last `length` objects to be scored were all skimmed, and any that came just before them
// wasn't.
spec fn is_run_length(targets: [Target], length: Int) -> Bool {
  scored = targets.filter(target => target.mark is :scored(_))
  start = scored.size - length
  0 <= start <= scored.size
    and (every i in start..scored.size { scored[i].mark == :scored(0) })
    and (start == 0 or scored[start - 1].mark != :scored(0))
}

// Returns how many objects in a row have been skimmed, up to the one that was scored last.
pub fn Scorecard.run_length(self) -> Size {
  claim is_run_length(@targets, result)

  var length = 0
  for target in @targets {
    if target.mark is :scored(fewest) {
      length = if fewest == 0 { length + 1 } else { 0 }
    }
  }

  length
}

pub fn Scorecard.best_possible(self) -> Int { best_points * @targets.size }

// Each target is the same object as before, and has seen the hand once more, at this place.
pub spec fn has_seen_hand(before: [Target], after: [Target], flier: Hand, traveled: Size) -> Bool {
  after.size == before.size and every i in 0..before.size {
    after[i].object == before[i].object
      and after[i].mark == before[i].mark.after(rows_clear(before[i].object, flier, traveled))
  }
}

// An object is being measured for just as long as the hand is over it, and is scored from then on.
pub spec fn are_marks_in_step(targets: [Target], traveled: Int) -> Bool {
  every target in targets {
    (target.mark is :ahead) == is_ahead(target.object, traveled)
      and (target.mark is :scored(_)) == is_behind(target.object, traveled)
  }
}

// The last result is that of the object that has just been scored. If none has, it's as it was.
pub spec fn is_last_result_kept(before: Scorecard, after: Scorecard) -> Bool {
  after.targets.size == before.targets.size
    and (every i in 0..after.targets.size {
      if before.targets[i].mark is not :scored(_) and after.targets[i].mark is :scored(fewest) {
        after.last_result() == fewest
      }
    })
    and (after.last_result() == before.last_result() or any i in 0..after.targets.size {
      before.targets[i].mark is not :scored(_) and after.targets[i].mark is :scored(_)
    })
}

// No object's mark says that the hand has kept farther off than it is right now.
pub spec fn is_hand_counted(targets: [Target], flier: Hand, traveled: Size) -> Bool {
  every target in targets {
    if rows_clear(target.object, flier, traveled) is some(rows) {
      target.mark is :passing(fewest) and fewest <= rows
    }
  }
}

// An object pays only in the one tick in which it goes from being passed to being scored.
spec fn payout(before: Mark, after: Mark) -> Int {
  if before is :passing(_) and after is :scored(_) { worth(after) } else { 0 }
}

pub fn Scorecard.observe(edit self, flier: Hand, traveled: Size) {
  claim has_seen_hand(old @targets, @targets, flier, traveled)
  claim @total()
    == (old self).total()
      + range_list(0, @targets.size).sum(i => payout((old @targets)[i].mark, @targets[i].mark))

  // This holds as long as the car has gone forward by at most a column since the last time.
  claim every last in traveled - 1..=traveled {
    if are_marks_in_step(old @targets, last) { are_marks_in_step(@targets, traveled) }
  }

  // Points that have been won are never taken back.
  claim @total() >= (old self).total()

  for edit target in @targets {
    target.mark = target.mark.after(rows_clear(target.object, flier, traveled))
  }
}
