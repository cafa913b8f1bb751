// The plan that's being worked on, which is saved in the browser, and the book that it makes.
import locale
import storage
import time
import ../rules/plan { Plan }

var today = locale.local_date(Clock.now()) else time.date(Clock.now())

live saved = storage.slot("plan", Plan.starter(@today))

pub live current = @saved.value
pub live book = @current.book()
