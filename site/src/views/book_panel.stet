// The choices that apply to the whole book.
import ../rules/calendar { Weekday }
import ../rules/outline { Straddle }
import ../rules/plan { Ink, Paper, Typeface }
import ../state/planner { change }
import ../state/reading
import ./dates_form { DatesForm }
import ./design_files { DesignFiles }

pub view BookPanel() {
  <section><h2>"Dates"</h2><DatesForm/><WeekChoices/></section>
  <section><h2>"Pages"</h2><PageChoices/></section>
  <section><h2>"Look"</h2><LookChoices/></section>
  <section><h2>"Saved in this browser"</h2><DesignFiles/></section>
}

view WeekChoices() {
  <label>
    "Weeks start on"
    <select
      value={planner.current.first_weekday}
      on.change={change(plan => plan.first_weekday = value)}
    >
      for weekday in Weekday.all { <option value={weekday.name}>{weekday.title}</option> }
    </select>
  </label>
  <label>
    "A week in two months follows"
    <select value={planner.current.straddle} on.change={change(plan => plan.straddle = value)}>
      for choice in Straddle.all { <option value={choice.name}>{choice.title}</option> }
    </select>
  </label>
}

view PageChoices() {
  <div class="pair">
    <Switch
      label="Cover"
      is_on={planner.current.has_cover}
      on.flip={change(plan => plan.has_cover = value)}
    />
    <Switch
      label="Overview"
      is_on={planner.current.has_overview}
      on.flip={change(plan => plan.has_overview = value)}
    />
    <Switch
      label="Daily pages"
      is_on={planner.current.has_days}
      on.flip={change(plan => plan.has_days = value)}
    />
    <Switch
      label="Thumb tabs"
      is_on={planner.current.has_tabs}
      on.flip={change(plan => plan.has_tabs = value)}
    />
  </div>
}

pub view Switch(label: Str, is_on: Bool, on.flip: Bool) {
  <label>
    <input type="checkbox" role="switch" checked={is_on} on.change={on.flip(checked)}/>{label}
  </label>
}

fn set_title(title: Str) {
  change(plan => plan.title = title, typed_in: "title")
  reading.turn_to_subject(:cover)
}

view LookChoices() {
  <label>
    "Cover title" <input maxlength="80" value={planner.current.title} on.input={set_title(value)}/>
  </label>
  <div class="pair">
    <label>
      "Page size"
      <select value={planner.current.paper} on.change={change(plan => plan.paper = value)}>
        for paper in Paper.all { <option value={paper.name}>{paper.title}</option> }
      </select>
    </label>
    <label>
      "Lettering"
      <select value={planner.current.typeface} on.change={change(plan => plan.typeface = value)}>
        for typeface in Typeface.all { <option value={typeface.name}>{typeface.title}</option> }
      </select>
    </label>
  </div>
  <div class="inks" role="group" aria-label="Ink">
    for ink in Ink.all {
      <button
        class="plain ink-{ink.name}"
        aria-label={ink.title}
        data-tip={ink.title}
        aria-pressed={ink == planner.current.ink}
        on.click={change(plan => plan.ink = ink)}
      ></button>
    }
  </div>
}

// What the book comes to, counted from its pages.
pub view Totals() {
  live starts = planner.book.pages.filter(page => page.part != :second_half)

  <dl class="totals">
    <div><dt>"days"</dt><dd>"{planner.current.range.length()}"</dd></div>
    <div><dt>"weeks"</dt><dd>"{@starts.count(page => page.subject is :week(_))}"</dd></div>
    <div><dt>"months"</dt><dd>"{@starts.count(page => page.subject is :month(_))}"</dd></div>
    <div><dt>"pages"</dt><dd>"{planner.book.pages.size}"</dd></div>
  </dl>
}
