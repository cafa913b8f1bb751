// A visit is one stay in a field. All that's typed in it is one step for Undo, however slowly it's
// typed.
//
// A visit ends when the focus moves, at Undo and at Redo. If the focus is still in the field, the
// next visit begins there and then. A pause doesn't end one, and nor does another tab's change.

// Only the date fields set this, since only they hold typing that the plan may never get.
pub var has_typed = false

// The field whose typing made Undo's latest step, if that was in this visit.
var step_typed_in: Text? = none

pub fn end() { (@has_typed, @step_typed_in) = (false, none) }

pub fn note_typing() { @has_typed = true }

// `typed_in` is none for a change that wasn't typed.
pub fn note_change(typed_in: Text?) { @step_typed_in = typed_in }

pub fn has_step_from(field: Text?) -> Bool { field is not none and field == @step_typed_in }

// For when Undo has lost its steps. The visit goes on, and its next change makes a new one.
pub fn forget_step() { @step_typed_in = none }
