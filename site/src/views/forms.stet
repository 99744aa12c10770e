// What the forms share.
import time { Date }
import ../store

// Why a form wasn't accepted, in words for the person who filled it in.
pub data Problem { message: Text }

pub fn Problem.new(message: Str) -> Problem { Problem { message } }

pub fn past_day(entered: Date?) -> Date {
  date = entered else fail Problem("Enter the date.")
  if date > store.today { fail Problem("That day hasn't come yet.") }
  date
}

pub view ProblemAlert(problem: Problem?) {
  if problem is some(found) { <p class="alert danger" role="alert">{found.message}</p> }
}
