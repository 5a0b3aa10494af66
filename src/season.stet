// Work is planned a season at a time. Starting a season ends the one before, whose record is kept.
import ./network { Remark }

pub type ValidDays = Int where 1 <= it <= 3_650

pub data Season {
  name: Remark,
  started: Moment,
  ended: Moment? = none,
  cleaning_valid_days: ValidDays? = none,  // With none, only a wash ends a cleaning.
}

// The season that a request is about, and the time at which its targets are judged.
pub data AsOf { season: Int, now: Moment, cleaning_valid_days: ValidDays? = none }

// An ended season stays as it was when it ended.
pub fn Season.as_of(self, number: Int, now: Moment) -> AsOf {
  AsOf { season: number, now: @ended else now, cleaning_valid_days: @cleaning_valid_days }
}
