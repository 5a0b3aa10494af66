// Reading the time in a cleaning report's body.
import error
import json { Json }
import server/http

pub data CleaningReport is Json { cleaned_at: Moment? }

pub fn bad_time(reason: error.Sentence) -> error.Error {
  error.with_field(error.bad_request(reason), "cleaned_at")
}

// Any body may be meant to give a time, so it's read strictly.
pub fn stated_time(body: http.Later<CleaningReport>) -> Moment? {
  report = body.read() catch e {
    // Two refusals already tell the crew what to mend: a 415, and one that names a stray field,
    // such as `cleanedAt`. The rest are reworded to show what a time looks like.
    names_stray_field = e.client_code() == "unknown_name"
    if e.status != 400 or names_stray_field { fail e }
    fail bad_time("must be a time in a JSON body, such as 2027-03-01T04:00:00-05:00")
  }

  // The server's clock counts whole milliseconds, so a finer time could seem to be ahead of it.
  (try report.cleaned_at).round_down(1ms)
}
