// Work is planned a season at a time. Starting a season ends the one before, whose record is kept.
import ./network { Remark }

pub data Season { name: Remark, started: Moment, ended: Moment? = none }

// The season that a request is about, and the time at which its targets are judged.
pub data AsOf { season: Int, now: Moment }

// An ended season stays as it was when it ended.
pub fn Season.as_of(self, number: Int, now: Moment) -> AsOf {
  AsOf { season: number, now: @ended else now }
}
