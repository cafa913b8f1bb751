// What "First day" and "Last day" hold, and how they and the book follow each other. The form owns
// these values, so that a refused date goes when it does. Each step returns what it leaves in them.
import time { Date }
import ../rules/calendar { DateRange, date_of }
import ./planner
import ./visit

const typed_in = "dates"

// The fields may disagree for a while, as when the first day is moved past the last. The book
// follows them only while they make a range. `agreed` is the last one that it and they both had.
pub data Draft { first: Date?, last: Date?, problem: Text = "", agreed: DateRange }

// Undo's history has only the dates that the book took. `before_visit` also has any that it
// refused, so that Ctrl+Z can leave the fields just as the visit found them.
pub type DateFields { pub draft: Draft, before_visit: Draft }

fn starting_from(draft: Draft) -> DateFields { DateFields { draft, before_visit: draft } }

pub fn from_book() -> DateFields {
  range = planner.current.range
  starting_from(Draft { first: date_of(range.first), last: date_of(range.last), agreed: range })
}

pub fn begin_visit(fields: DateFields) -> DateFields { starting_from(fields.draft) }

// Takes the book's range if something else has changed it, such as Undo or another tab.
pub fn follow_book(fields: DateFields) -> DateFields {
  if planner.current.range == fields.draft.agreed { fields } else { from_book() }
}

// Gives the book the fields' range, or else notes why it can't have it.
pub fn apply(take fields: DateFields) -> DateFields {
  (some(from), some(to)) = (fields.draft.first, fields.draft.last) else {
    fields.draft.problem = "Fill in both dates."
    return fields
  }

  chosen = DateRange.between(from, to) catch refusal {
    fields.draft.problem = refusal.message
    return fields
  }

  fields.draft.problem = ""
  if planner.change(plan => plan.range = chosen, typed_in: typed_in) {
    fields.draft.agreed = chosen
  }

  fields
}

// This replaces what's typed, even if the book has that range already.
pub fn choose(range: DateRange) -> DateFields {
  planner.change(plan => plan.range = range)
  from_book()
}

// Undo and Redo apply the dates first, as leaving the field for their buttons would. That's how
// Redo can bring back a date that the book hadn't followed yet.
pub fn undo(fields: DateFields) -> DateFields {
  applied = apply(fields)
  if visit.has_typed {
    planner.take_back_visit(typed_in)
    return starting_from(fields.before_visit)
  }

  // There's no typing to take back. If this changes the range, the fields then follow the book.
  planner.go_back()
  applied
}

pub fn redo(fields: DateFields) -> DateFields {
  applied = apply(fields)

  // With nothing to redo, the visit goes on, and stays one step.
  if not planner.can_redo { return applied }
  planner.go_forward()

  // Redo has ended the visit, and the next one begins from the dates that it brought back.
  begin_visit(follow_book(applied))
}
