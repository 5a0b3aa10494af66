// Finding the season and the target that a request is about.
part of state

// The number of the season under way, or 0 before the first.
pub fn State.current_season(self) -> Int { @seasons.size() }

// Returns the season under way. Before the first, it gives season 0, which has no targets.
pub fn State.as_of_or_empty(self, now: Moment) -> AsOf {
  claim if @seasons.row(@current_season()) is some(season) {
    result == AsOf {
      season: @current_season(),
      now: season.ended else now,
      cleaning_valid_days: season.cleaning_valid_days,
    }
  }

  season = @seasons.get(@current_season()) else return AsOf { season: 0, now }
  season.as_of(@current_season(), now)
}

// Returns the season with this number, or else the one under way. If there's no such season, it
// refuses the request.
pub fn State.as_of_or_refuse(self, now: Moment, number: Int? = none) -> AsOf {
  if number is some(wanted) { return error.found(@seasons.get(wanted)).as_of(wanted, now) }
  if @current_season() == 0 {
    fail error.conflict("no season has been started", code: "no_season")
  }

  @as_of_or_empty(now)
}

pub fn State.target(self, as_of: AsOf, pipe: Str) -> Target {
  @targets.get((as_of.season, pipe)) else fail error.not_found("that pipe isn't a target")
}
