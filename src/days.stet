// A day as an observer types it. Only commands see one, and all that they send or show is its date.
import cli
import file_details
import system
import time
import zone

pub type Day = written(time.Date) | today | yesterday

pub Day is Shown {
  fn text(self) -> Text {
    match self {
      :written(date) => "{date}"
      :today => "today"
      :yesterday => "yesterday"
    }
  }
}

pub Day is FromText {
  misfit = "must be today, yesterday or a date, such as 2026-01-02"

  fn read(text: Str) -> Day? {
    match text.lower_ascii() {
      "today" => :today
      "yesterday" => :yesterday
      else => :written(try time.Date.parse(text))
    }
  }
}

pub fn Day.is_word(self) -> Bool { self is not :written(_) }

// A command asks just once, since midnight may pass while it runs.
pub fn Day.date(self) -> time.Date {
  // A written date means that date, and needs no clock or time zone.
  claim if self is :written(date) {
    succeeds and result == date and Clock.now never called and system.time_zone never called
  }

  claim if succeeds and self is :today { last local_date returned today and result == today }
  claim if succeeds and self is :yesterday {
    last local_date returned today and result.day_number() == today.day_number() - 1
  }

  match self {
    :written(date) => date
    :today => local_date()
    // This goes by the calendar, since a day that changes the clocks doesn't have 24 hours.
    :yesterday => {
      local_date().plus_days(-1) else fail cli.invalid("hawks", "there's no day before the year 0")
    }
  }
}

fn local_date() -> time.Date {
  // No other zone stands in for an unknown one.
  claim fails == (local_zone returned none)

  local = local_zone()
    else fail cli.invalid("hawks", "the time zone is unknown, so set TZ or write the date")
  local.to_local(Clock.now()).date
}

// Returns none if it's unknown.
fn local_zone() -> zone.Zone? {
  claim (result is none) == (zone.local failed or has_zone_setting returned true)

  found = system.time_zone()

  // With no TZ and no zone file, the library goes by UTC, even if that's because a link is broken.
  if Env.get("TZ") is none and not found.starts_with("TZif") and has_zone_setting() { return none }
  zone.local(found) catch _ { none }
}

// A setting that can't be looked at may be there.
fn has_zone_setting() -> Bool {
  link = file_details.metadata("/etc/localtime", follow: false) catch _ { return true }
  link is not none
}
