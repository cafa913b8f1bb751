// The selected block's options.
import icons { Icon }
import ../rules/block { Block, Hours, Nearby, Options, Ruling }
import ../state/designing { set_options }
import ../state/planner

pub view BlockForm(index: Size, chosen: Block) {
  live options = chosen.options
  live is_ruled = chosen.kind is :notes | :day(_)

  <h2>{chosen.name(planner.current.first_weekday)}</h2>
  if chosen.kind.has_label() {
    <label>
      "Label"
      <input
        value={@options.label}
        on.input={set_options(index, Options { ..@options, label: value }, typed_in: "label")}
      />
    </label>
  }
  if @is_ruled {
    <label>
      "Ruling"
      <select
        value={@options.ruling}
        on.change={set_options(index, Options { ..@options, ruling: value })}
      >
        for ruling in Ruling.all { <option value={ruling.name}>{ruling.title}</option> }
      </select>
    </label>
  }
  if chosen.kind == :hours or @is_ruled and @options.ruling == :hours {
    <HoursFields
      hours={@options.hours}
      on.choose={set_options(index, Options { ..@options, hours: value })}
    />
  }
  match chosen.kind {
    :habits => <label>
      "Habits, one to a line"
      <textarea
        value={@options.habits}
        on.input={set_options(index, Options { ..@options, habits: value }, typed_in: "habits")}
      ></textarea>
    </label>
    :small_month => <label>
      "Shows"
      <select
        value={@options.month}
        on.change={set_options(index, Options { ..@options, month: value })}
      >
        for nearby in Nearby.all { <option value={nearby.name}>{nearby.title}</option> }
      </select>
    </label>
    :day(_) => <p class="muted">
      "All seven days share this ruling. They can be moved, but not removed."
    </p>
    :calendar => <p class="muted">
      "The calendar points to each week's page, so it can't be removed. It's the one block that can cross the fold."
    </p>
    :agenda => <p class="muted">"Lists the entries that fall on this page's dates."</p>
    :heading | :hours | :notes => {}
  }
  if not chosen.kind.is_required() {
    <button on.click={designing.remove(index)}><Icon name={icons.trash}/>"Remove block"</button>
  }
}

// Each list offers only the hours that keep the start before the end.
view HoursFields(hours: Hours, on.choose: Hours) {
  <div class="pair">
    <label>
      "From"
      <select value={hours.from} on.change={on.choose(Hours { ..hours, from: value })}>
        for hour in 0..hours.to { <option value="{hour}">"{hour.zero_pad(2)}:00"</option> }
      </select>
    </label>
    <label>
      "Until"
      <select value={hours.to} on.change={on.choose(Hours { ..hours, to: value })}>
        for hour in hours.from + 1..=24 { <option value="{hour}">"{hour.zero_pad(2)}:00"</option> }
      </select>
    </label>
  </div>
}
