// What `add`, `correct` and `close` tell the observer.
//
// A word such as `today` means another date after midnight, and a repeat has to be for the same
// date. So wherever a repeat may go wrong that way, the advice gives the date.
import io
import ./link { Failure }
import ./state { Answer, EntryId }
import ./submission { Submission }

pub fn on_answer(submission: Submission, answer: Answer) {
  if submission.typed_day.is_word() and answer.outcome is :id_in_use | :abandoned(_) {
    Log.line("hawks: this is for {submission.date}, so to repeat an earlier day's, write its date")
  }

  match answer.outcome {
    :counted(birds) => {
      line = confirmation(submission, birds)
      io.write_stdout("{line}\n") catch _ { io.print_error(line) }
      if answer.has_reopened { io.print_error("{submission.date} is open again") }
    }
    :count_is_lower(birds) =>
      Log.line("hawks: your count is {birds}, and a correction can only lower it")
    :too_many => Log.line("hawks: that would make your count too large")
    :id_in_use => Log.line("hawks: that id belongs to a different entry")
    :abandoned(birds) => {
      Log.line("hawks: the correction wasn't saved, and your count is {birds}")
      Log.line("hawks: if that's too high, correct it again without --id")
    }
  }
}

fn confirmation(submission: Submission, birds: Int) -> Text {
  match submission.action {
    :add(species, _) | :correct(species, _) =>
      "your count of {species} on {submission.date} is {birds}"
    :close => "you closed {submission.date} with a count of {birds}"
  }
}

pub fn on_failure(submission: Submission, id: EntryId, failure: Failure) {
  Log.line("hawks: {failure}, so this entry may or may not be saved")
  if submission.typed_day.is_word() {
    Log.line("hawks: when you repeat it, write its day as {submission.date}")
  }

  if submission.action is :correct(_, _) {
    Log.line("hawks: repeat the command with --id {id}, to find out if it was saved")
  } else {
    Log.line("hawks: repeat the command with --id {id}, and it will count just once")
  }
}
