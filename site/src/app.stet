import browser
import widgets/shortcuts
import widgets/tabs
import widgets/toasts
import widgets/tooltips
import ./state/planner
import ./state/printing
import ./state/replacing
import ./state/unread
import ./state/visit
import ./views/book_panel { BookPanel, Totals }
import ./views/design_files { UnreadSave }
import ./views/designer { Designer }
import ./views/entry_panel { EntryPanel }
import ./views/keys { Shortcut, commands }
import ./views/layout_panel { LayoutPanel }
import ./views/printout { Printout }
import ./views/question_dialog { QuestionDialog }
import ./views/reader { Reader }
import ./views/top_bar { TopBar }

table Tool | title: Str {
  book     | "Book"
  layouts  | "Layouts"
  entries  | "Entries"
}

var tool = Tool.book
var listener = shortcuts.Listener()

fn run(shortcut: Shortcut) {
  // Undo would change the design behind a question about it.
  if replacing.question is not none { return }
  match shortcut {
    :undo => planner.go_back()
    :redo => planner.go_forward()
    :print => printing.ask()
  }
}

// The browser's own Undo and Redo go to the text field that was last typed in, wherever the focus
// is, and even behind a dialog.
fn keep_undo_in_its_field(event: TextEvent) {
  if event.input_type is not ("historyUndo" | "historyRedo") { return }
  field = browser.event_of(event.handle)?.target?.as<HTMLElement>() else return
  if not field.matches(":focus") { event.prevent_default() }
}

// The designer stands in the book's place, so it has to make way.
fn show_page(number: Int) {
  if @tool == :layouts { @tool = :book }
  reader.open_at(number)
}

view Page() {
  live plan = planner.current

  <div
    class="paper-{@plan.paper.name} ink-{@plan.ink.name} face-{@plan.typeface.name}"
    style.--page-width={@plan.paper.width}
    style.--page-height={@plan.paper.height}
    on.keydown={if @listener.press(event, commands) is some(shortcut) { run(shortcut) }}
    on.beforeinput={keep_undo_in_its_field(event)}
    on.focusin={visit.end()}
  >
    <div class="studio">
      <TopBar on.turn={show_page(value)}/>
      <Tools/>
      <main class="stage">
        if @tool == :layouts { <Designer/> } else { <Reader/> }
      </main>
      if replacing.question is some(asked) { <QuestionDialog asked={asked}/> }
      <toasts.ToastList/>
      <tooltips.Tooltips/>
    </div>
    <Printout/>
  </div>
}

view Tools() {
  <aside class="tools">
    <tabs.Tabs
      id="tools"
      aria-label="Tools"
      items={Tool.all}
      selected={@tool}
      on.select={@tool = value}
    >
      view label(item) { {item.title} }
    </tabs.Tabs>
    <tabs.Panel id="tools" class="panel">
      for text in unread.texts { <UnreadSave text={text}/> }
      match @tool {
        :book => <BookPanel/>
        :layouts => <LayoutPanel/>
        :entries => <EntryPanel/>
      }
    </tabs.Panel>
    <Totals/>
  </aside>
}
