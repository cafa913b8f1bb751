// The list of recurring entries.
import icons { Icon }
import extra/sortable { Sortable }
import ../rules/entry { Entry }
import ../rules/plan { Plan }
import ../state/planner
import ../state/reading
import ./entry_dialog { EntryDialog }

type Form = closed | adding | editing(Entry)

pub view EntryPanel() {
  var open_form = Form.closed

  <section>
    <p class="muted">"Birthdays, bills and routines, printed on every day that they fall on."</p>
    <button on.click={@open_form = :adding}><Icon name={icons.plus}/>"Add an entry"</button>
    if planner.current.entries.is_empty() {
      <p class="empty">"There are no entries, so every day starts blank."</p>
    } else {
      <Sortable
        items={planner.current.entries}
        id={it => it.id}
        name={it => it.title}
        label="Recurring entries"
        on.move={planner.change(plan => reorder(edit plan, value))}
      >
        view row(item) {
          <EntryRow item={item} on.open={@open_form = :editing(item)}/>
        }
      </Sortable>
      <p class="muted">
        <small>
          "Choose an entry to turn to its first week. A day prints those with no time first, in this order, and then the rest by time."
        </small>
      </p>
    }
  </section>
  match @open_form {
    :closed => {}
    :adding => <EntryDialog key="new" original={none} on.close={@open_form = :closed}/>
    :editing(item) => <EntryDialog key={item.id} original={item} on.close={@open_form = :closed}/>
  }
}

fn reorder(edit changing: Plan, move: sortable.Move<Int>) {
  var entries = changing.entries
  move.apply(edit entries, it => it.id)
  changing.entries = entries
}

view EntryRow(item: Entry, on.open) {
  live times = planner.current.days_of(item).size

  <div class="entry">
    <button
      class="plain about"
      aria-label="Turn to {item.title}"
      on.click={reading.turn_to_first(item)}
    >
      <strong>{item.title}</strong>
      <small>{item.description()}</small>
      if item.times is some(hours) { <small>{hours.text()}</small> }
      if item.breaks != :ignores { <small>{item.breaks.title}</small> }
      <small class="times">
        if @times == 0 { "Not in this book" } else { {@times.with_noun("time", "times")} }
      </small>
    </button>
    <button
      class="ghost icon small"
      aria-label="Edit {item.title}"
      data-tip="Edit"
      on.click={on.open()}
    >
      <Icon name={icons.pencil}/>
    </button>
    <button
      class="ghost icon small"
      aria-label="Delete {item.title}"
      data-tip="Delete"
      on.click={planner.change(plan => plan.entries = plan.entries.filter(it => it.id != item.id))}
    >
      <Icon name={icons.trash}/>
    </button>
  </div>
}
