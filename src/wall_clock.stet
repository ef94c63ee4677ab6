// The one clock that applications and staff go by. The store's `tx.now` won't do: it stands still
// through a step back of up to a minute, and neither a reader nor someone who waits can see that.
import server/store

// A change's time is in whole milliseconds. With a finer one, staff would be shown an attempt as
// too late to report while its report would still be taken.
pub fn now() -> Moment { Clock.now().round_down(1ms) }

// What a change saw of the clock, if that was behind `tx.now`. It's kept in the State, so that the
// rules judge a change by the time that it went by.
pub type Reading { behind: Moment? = none }
pub Reading is store.Row

pub fn Reading.new() -> Reading { Reading {} }

// Reads the clock for a change, and returns that change's time.
pub fn Reading.refresh(edit self, store_time: Moment) -> Moment {
  claim result == @time(store_time) and result <= store_time

  seen = now()
  @behind = if seen < store_time { seen } else { none }
  @time(store_time)
}

pub fn Reading.time(self, store_time: Moment) -> Moment { @behind else store_time }
