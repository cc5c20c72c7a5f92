// A day as an observer types it. Only commands see one, and all that they send or show is its date.
import cli
import system
import time
import zone

pub type Day = written(time.Date) | today | yesterday

pub Day is Shown {
  fn text(self) -> Text {
    match self {
      :written(date) => "{date}"
      :today => "today"
      :yesterday => "yesterday"
    }
  }
}

pub Day is FromText {
  misfit = "must be today, yesterday or a date, such as 2026-01-02"

  fn read(text: Str) -> Day? {
    match text.lower_ascii() {
      "today" => :today
      "yesterday" => :yesterday
      else => :written(try time.Date.parse(text))
    }
  }
}

// A command asks just once, since midnight may pass while it runs.
pub fn Day.date(self) -> time.Date {
  // A written date means that date, and needs no clock or time zone.
  claim if self is :written(date) {
    succeeds and result == date and Clock.now never called and system.time_zone never called
  }

  claim if succeeds and self is :today { last local_date returned today and result == today }
  claim if succeeds and self is :yesterday {
    last local_date returned today and result.day_number() == today.day_number() - 1
  }

  match self {
    :written(date) => date
    :today => local_date()
    // This goes by the calendar, since a day that changes the clocks doesn't have 24 hours.
    :yesterday => {
      local_date().plus_days(-1) else fail cli.invalid("hawks", "there's no day before the year 0")
    }
  }
}

fn local_date() -> time.Date {
  // No other zone stands in for an unknown one.
  claim fails == (zone.local failed)

  local = zone.local(system.time_zone()) catch _ {
    fail cli.invalid("hawks", "the time zone is unknown, so set TZ or write the date")
  }

  local.to_local(Clock.now()).date
}
