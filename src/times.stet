// Times and validity windows.
import time
import ./lines { Refusal }

// A minute in UTC.
pub data Time { moment: Moment }

pub Time is Shown, FromText {
  misfit = "must be a time such as 2027-01-07T06:00Z"

  fn text(self) -> Text {
    clock = time.time_of_day(@moment)
    "{time.date(@moment)}T{clock.hour.zero_pad(2)}:{clock.minute.zero_pad(2)}Z"
  }

  fn read(text: Str) -> Time? {
    if text.size != "2027-01-07T06:00Z".size { return none }
    upper = text.upper_ascii()
    (date, after_date) = (try upper.strip_suffix("Z")).cut('T')
    clock = try after_date
    Time { moment: (try time.Date.parse(date)).at(try time.TimeOfDay.parse(clock)) }
  }
}

// When a notice is valid. A permanent notice has no end.
pub data Window { start: Time, end: Time? }

// A window includes its last minute, so that one ending at 23:59 lasts the day.
pub fn Window.covers(self, minute: Time) -> Bool {
  @start.moment <= minute.moment
    and (if @end is some(end) { minute.moment <= end.moment } else { true })
}

// Whether the window shares a minute with the span, which includes both of its ends too.
pub fn Window.overlaps(self, start: Time, end: Time) -> Bool {
  first_shared = if @start.moment < start.moment { start } else { @start }
  @covers(first_shared) and first_shared.moment <= end.moment
}

pub fn parse_time(word: Str) -> Time {
  Time.read(word) else fail Refusal { reason: "\"{word}\" isn't a time such as 2027-01-07T06:00Z" }
}

pub fn is_permanent(word: Str) -> Bool { word.equals_no_case_ascii("PERM") }

pub fn parse_window(first: Str, last: Str) -> Window {
  // So any notice's own window would be noticed if it ended up in a body.
  claim if succeeds { has_window_form(first, last) }

  start = parse_time(first)
  if is_permanent(last) { return Window { start, end: none } }

  end = parse_time(last)
  if end.moment < start.moment { fail Refusal { reason: "the window ends before it starts" } }

  Window { start, end }
}

pub spec fn has_window_form(first: Str, last: Str) -> Bool {
  Time.read(first) is not none
    and (Time.read(last) is not none or last.equals_no_case_ascii("PERM"))
}

// With no time, every window counts. This doesn't use `covers`, so that claims can check it.
pub spec fn is_valid_at(window: Window, time: Time?) -> Bool {
  minute = time else return true
  not (minute.moment < window.start.moment
    or (window.end is some(end) and end.moment < minute.moment))
}
