// Fading scores. Each attempt that counts leaves a mark, which weighs one failure at first and
// fades evenly to nothing. Weights are whole numbers, so no rounding comes into a wait.

pub const fade_time = 1h

// A mark loses one unit of weight each millisecond.
pub const full_weight = fade_time.ms()

// How many fresh failures fill a score.
pub type Limit = Int where 1 <= it <= 1000

pub data Mark { attempt: Text, at: Moment }

// The marks are in the order that their attempts were allowed.
pub data Score { marks: List<Mark> = [] }

// If the clock is set back to before a mark, that mark still weighs just one failure.
pub fn Mark.weight(self, now: Moment) -> Int {
  (@at.ms() + full_weight - now.ms()).clamp(0, full_weight)
}

pub fn Score.level(self, now: Moment) -> Int { @marks.sum(mark => mark.weight(now)) }

// Returns whether one more failure would stay within the limit.
pub fn Score.has_room(self, limit: Limit, now: Moment) -> Bool {
  @level(now) + full_weight <= limit * full_weight
}

// Returns the first time from `now` on at which there's room, if no marks are added or removed.
pub fn Score.opens_at(self, limit: Limit, now: Moment) -> Moment {
  if @has_room(limit, now) { return now }
  newest = @marks.max_by(mark => mark.at) else panic("an empty score has room")

  // A score only falls, so bisect between a millisecond that's closed and one that's open.
  var closed = Int(now.ms()), open = newest.at.ms() + full_weight
  while open - closed > 1 {
    middle = closed + (open - closed) / 2
    if @has_room(limit, Moment.from_ms(middle)) { open = middle } else { closed = middle }
  }

  Moment.from_ms(open)
}
