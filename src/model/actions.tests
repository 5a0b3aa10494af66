// What a generated season is made of. The types' shapes also set how often each thing happens.

pub type Trade = cleaning | camera

pub table Crew | trade: Trade {
  jet1         | :cleaning
  jet2         | :cleaning
  cam1         | :camera
  cam2         | :camera
}

// The other crew of the same trade.
pub table colleague(crew: Crew) -> Crew {
  :jet1 => :jet2
  :jet2 => :jet1
  :cam1 => :cam2
  :cam2 => :cam1
}

// The pipes are P0 to P6, and the manholes A to H.
pub type PipeNumber = Int where 0 <= it < 7
pub type ManholeNumber = Int where 0 <= it < 8

// These count round the pipes that suit an action, or round a pipe's surveys. A blind choice would
// seldom suit.
pub type PipePick = Int where 0 <= it < 7
pub type SurveyPick = Int where 1 <= it <= 4

pub type StretchSize = Int where 1 <= it <= 4
pub type PipeFeet = Int where 3 <= it <= 5
pub type Reach = Int where 0 <= it <= 5
pub type Counter = Int where 0 <= it <= 12  // This goes far enough to dispute any of these pipes.
pub type Overrun = Int where 0 <= it <= 3   // how far a camera goes on after it meets a survey
pub type Grade = Int where 1 <= it <= 4
pub type Lateness = Int where 0 <= it <= 8  // how many washes have been reported since the work

// How a survey goes, if the job is one. The camera sees the flaws that it reaches.
pub data Trip {
  reach: Reach,
  meets_obstruction: Bool,
  is_odd: Bool,
  oddity: Oddity,
  flaws: [Flaw; 3],
}

pub data Flaw { distance: Reach, is_crack: Bool, grade: Grade }

pub fn Flaw.code(self) -> Text {
  if @is_crack { "CL" } else { "RB" }
}

// On half of its trips, a crew does one of these. It goes in at the end that its job didn't name,
// or it adds an obstruction to any word that it got through, which is refused.
pub type Oddity = enters_at_other_end | through_yet_obstructed

pub fn Trip.has(self, oddity: Oddity) -> Bool { @is_odd and @oddity == oddity }

// A crew's word that it got through, or that it met one of the pipe's surveys and went on.
pub type Word = through(Counter) | met(which: SurveyPick, at: Counter, further: Overrun)

pub type Action =
  | add_target(PipeNumber)
  | toggle_waiver(PipeNumber)
  | emergency_wash(PipeNumber)
  | claim_any(Crew, PipeNumber, StretchSize)
  | claim_and_work(Crew, PipePick, StretchSize, Trip)
  | claim_and_report_late(PipePick, StretchSize, [Lateness; 4])
  | film_twice(PipePick, Trip, Trip)
  | measure(PipePick, Trip, Word, AfterMeasuring)
  | work(Crew, Trip)
  | let_a_day_pass
  | crash
  | strike_cleaning(PipePick, AfterStrike)
  | amend(Amendment)
  | give_up(Withdrawal)
  | report_out_of_turn(Crew, PipePick)

// These undo work, so together they come up only as often as one other action.
pub type Amendment =
  | strike_survey(PipePick, SurveyPick)
  | clear_obstructions(PipePick)
  | correct_length(PipePick, PipeFeet)
  | lay_pipe(PipeNumber, ManholeNumber, ManholeNumber)
  | remove_target(number: PipeNumber, takes_pipe: Bool)

// What the supervisor tries next with the pipe.
pub type AfterStrike =
  | leave_it
  | strike_again
  | turn_around
  | turn_and_report_late([Lateness; 4])
  | remove_target

pub type AfterMeasuring = leave_it | correct(PipeFeet) | strike(SurveyPick)

pub type Releaser = own_crew | other_crew | boss
pub type Withdrawal = release(PipePick, Releaser) | replace_crew(Crew)

// A season has to be long to get as far as overlapping reversals.
pub type Actions = [Action; 130]

// How long a cleaning lasts.
pub table Validity | days: Int? {
  one_day          | 1
  two_days         | 2
  three_days       | 3
  no_limit         | none
}

pub data NextSeason { validity: Validity, is_target: [Bool; 7], actions: [Action; 30] }
