// An `add`, `correct` or `close`, as the observer typed it, and the request that's made of it.
import time
import ./days { Day }
import ./state { Entry, EntryId }
import ./tally { Birds, Species, Subject }
import ./wire { Request }

pub type Action = add(Species, Birds) | correct(Species, Birds) | close

pub data Submission {
  action: Action,
  typed_day: Day,
  date: time.Date,     // what that day meant as the command started
  typed_id: EntryId?,  // given to repeat one that wasn't confirmed
}

pub fn Submission.request(self) -> Request {
  // It's for the date that the answer will give.
  claim match result {
    :enter(entry) | :confirm_or_abandon(entry) => entry.subject.day == @date.day_number()
    :close(day) => day == @date.day_number()
    else => false
  }

  // A correction that's typed with an id is never sent to be applied.
  claim (result is :confirm_or_abandon(_)) == (@action is :correct(_, _) and @typed_id is not none)
  claim if result is :enter(entry) { @typed_id is none or entry.kind is :sighting }

  day = @date.day_number()
  match @action {
    :add(species, birds) =>
      :enter(Entry { kind: :sighting, subject: Subject { day, species }, birds })
    :correct(species, birds) => {
      entry = Entry { kind: :correction, subject: Subject { day, species }, birds }
      if @typed_id is none { :enter(entry) } else { :confirm_or_abandon(entry) }
    }
    :close => :close(day)
  }
}
