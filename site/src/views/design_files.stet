// Keeps a design as a file, to use again next year or to pass on.
import browser
import json
import uploads
import widgets/toasts
import ../rules/plan { Plan }
import ../state/planner

pub view DesignFiles() {
  <div class="chips">
    <button
      class="small"
      on.click={Files.download(File([json.encode(planner.current)], "planner.json"))}
    >
      "Download a copy"
    </button>
    <uploads.FileButton
      class="small"
      accept=".json"
      multiple={false}
      on.files={for file in value { open(file) }}
    >
      "Open a copy"
    </uploads.FileButton>
    <button class="small" on.click={replace_plan(Plan.starter(planner.today))}>"Start over"</button>
  </div>
}

action open(file: File) {
  queue if running

  if await Files.read_text(file) is some(text) and json.try_decode<Plan>(text) is some(opened) {
    replace_plan(opened)
  } else {
    toasts.show("That file isn't a planner design, so nothing has changed.", kind: :error)
  }
}

fn replace_plan(replacement: Plan) {
  if replacement == planner.current {
    toasts.show("That's the design you have already.")
    return
  }

  if planner.change(it => it = replacement) {
    toasts.show("The design has been replaced. Undo brings the last one back.")
  }
}
