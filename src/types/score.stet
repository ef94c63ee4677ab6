// Fading scores. Each attempt that counts leaves a mark, which weighs one failure at first and
// fades evenly to nothing. Weights are whole numbers, so no rounding comes into a wait.

pub const fade_time = 1h

// A mark loses one unit of weight each millisecond.
pub const full_weight = fade_time.ms()

// How many fresh failures fill a score.
pub type Limit = Int where 1 <= it <= 1000

pub data Mark { attempt: Text, at: Moment }

// The marks are in the order that their attempts were allowed.
pub data Score { marks: List<Mark> = [] }

// If the clock is set back to before a mark, that mark still weighs just one failure.
pub fn Mark.weight(self, now: Moment) -> Int {
  // A failure counts in full when it's made, and not at all an hour later.
  claim if now <= @at { result == full_weight }
  claim if now.ms() >= @at.ms() + 3_600_000 { result == 0 }

  (@at.ms() + full_weight - now.ms()).clamp(0, full_weight)
}

pub fn Score.level(self, now: Moment) -> Int { @marks.sum(mark => mark.weight(now)) }

// Returns whether this is what's left of another score when some of its marks are taken out.
pub fn Score.is_part_of(self, whole: Score) -> Bool {
  @marks == whole.marks.filter(mark => @marks.has(mark))
}

pub proof fn filtering_leaves_a_part(whole: Score, part: Score, is_kept: fn(Mark) -> Bool) {
  require part.marks == whole.marks.filter(is_kept)
  claim part.is_part_of(whole)

  filter_same(whole.marks, is_kept, mark => part.marks.has(mark))
}

// These are `level` and `has_room` for claims, in arithmetic that can't overflow.
pub spec fn Score.exact_level(self, now: Moment) -> Int { @marks.sum(mark => mark.weight(now)) }

pub spec fn Score.is_open(self, limit: Int, now: Moment) -> Bool {
  @exact_level(now) <= (limit - 1) * full_weight
}

// Returns whether one more failure would stay within the limit.
pub fn Score.has_room(self, limit: Limit, now: Moment) -> Bool {
  claim result == @is_open(limit, now)

  @level(now) + full_weight <= limit * full_weight
}

// Returns the first time from `now` on at which there's room, if no marks are added or removed.
pub fn Score.opens_at(self, limit: Limit, now: Moment) -> Moment {
  claim result >= now
  claim every time: Moment {
    if time >= now { @is_open(limit, time) == (time >= result) }
  }

  // Nobody waits more than an hour after the last attempt.
  claim if @marks.all(mark => mark.at <= now) { result.ms() <= now.ms() + 3_600_000 }

  proof never_rises(self)
  if @has_room(limit, now) { return now }
  newest = @marks.max_by(mark => mark.at) else panic("an empty score has room")

  // A score only falls, so bisect between a millisecond that's closed and one that's open.
  var closed = Int(now.ms()), open = newest.at.ms() + full_weight
  while open - closed > 1 {
    invariant every time: Moment {
      if time.ms() <= closed { not @is_open(limit, time) }
    }

    invariant every time: Moment {
      if time.ms() >= open { @is_open(limit, time) }
    }

    middle = closed + (open - closed) / 2
    if @has_room(limit, Moment.from_ms(middle)) { open = middle } else { closed = middle }
  }

  Moment.from_ms(open)
}

pub proof fn never_rises(score: Score) {
  claim every early: Moment, late: Moment {
    if early.ms() <= late.ms() { score.exact_level(late) <= score.exact_level(early) }
  }
}

// Nobody is refused before they've used all their tries.
pub proof fn refusal_takes_a_full_count(score: Score, limit: Limit, now: Moment) {
  claim if score.marks.size < limit { score.has_room(limit, now) }
}

// However attempts are timed, a score with room has under twice its limit from the last half hour.
pub proof fn guesses_are_few(score: Score, limit: Limit, now: Moment) {
  require score.has_room(limit, now)
  claim score.marks.count(mark => now.ms() - mark.at.ms() <= 1_800_000) < 2 * limit
}
