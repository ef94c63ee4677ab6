fn at(elapsed: Duration) -> Moment { Moment.from_seconds(1_800_000_000) + elapsed }

fn score_of(times: [Duration]) -> Score {
  Score { marks: times.map(time => Mark { attempt: "", at: at(time) }) }
}

test "a failure fades evenly over an hour" {
  score = score_of([0s])
  expect score.level(at(0s)) == 3_600_000
  expect score.level(at(45m)) == 900_000
  expect score.level(at(1h)) == 0 and score.level(at(100h)) == 0
}

test "a full score opens once a whole failure has faded" {
  expect score_of([0s; 4]).opens_at(5, at(0s)) == at(0s)
  expect score_of([0s; 5]).opens_at(5, at(0s)) == at(12m)
  expect score_of([0s]).opens_at(1, at(0s)) == at(1h)
}

test "a mark that fades out during the wait stops shortening it" {
  expect score_of([0s, 59m, 59m]).opens_at(2, at(59m)) == at(89m)
}

test "setting the clock back doesn't make failures heavier" {
  expect score_of([24h; 4]).has_room(5, at(0s))
  expect score_of([24h; 5]).opens_at(5, at(0s)) == at(24h + 12m)
}

test "the wait is exact for marks in any order" (seconds: List<u16>, limit: Limit, start: u16) {
  score = score_of(seconds.map(n => 1s * n))
  now = at(1s * start)
  opens = score.opens_at(limit, now)
  expect score.has_room(limit, opens)
  expect opens == now or (opens > now and not score.has_room(limit, opens - 1ms))
}
