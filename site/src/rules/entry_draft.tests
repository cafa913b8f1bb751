test "whatever a form holds, it gives an entry or names a mistake" (draft: EntryDraft) {
  saved = draft.entry() catch _ { return }
  expect EntryDraft.of(saved, date_of(0)).entry() == saved
}

test "opening an entry's form and saving it changes nothing" (original: Entry, start: Date) {
  draft = EntryDraft.of(original, start)
  if original.repeat is :yearly_date(month, date) and Date.of(2028, month, date) is none {
    expect draft.mistake() == :no_such_day
  } else {
    repeat = if original.repeat is :weekly_on([only]) {
      Repeat.weekly(only)
    } else {
      original.repeat
    }

    expect draft.entry() == Entry { ..original, id: 0, title: original.title.trim(), repeat }
  }
}

test "an entry's form opens with its name and its choice of calendars" (
  original: Entry,
  start: Date,
) {
  draft = EntryDraft.of(original, start)
  expect draft.title == original.title and draft.is_on_months == original.is_on_months
}
