// Keeps a design as a file, to use again next year or to pass on.
import browser
import json
import uploads
import widgets/toasts
import ../rules/plan { Plan }
import ../state/planner
import ../state/replacing
import ../state/unread

pub fn download_copy() {
  Files.download(File([json.encode(planner.current)], "planner.json"))
}

pub view DesignFiles() {
  <div class="chips">
    <button class="small" on.click={download_copy()}>"Download a copy"</button>
    <uploads.FileButton
      class="small"
      accept=".json"
      multiple={false}
      on.files={for file in value { open(file) }}
    >
      "Open a copy"
    </uploads.FileButton>
    <button class="small" on.click={replacing.propose(:new_planner(Plan.starter(planner.today)))}>
      "Start over"
    </button>
  </div>
}

pub view UnreadSave(text: Str) {
  <div class="alert warning unread">
    <p>
      "A planner saved here couldn't be read, so a new one was started. Its text is kept until you dismiss this."
    </p>
    <div class="chips">
      <button class="small" on.click={Files.download(File([text], "unread-planner.json"))}>
        "Download its text"
      </button>
      <button class="small" on.click={unread.dismiss(text)}>"Dismiss"</button>
    </div>
  </div>
}

action open(file: File) {
  queue if running

  if await Files.read_text(file) is some(text) and json.try_decode<Plan>(text) is some(opened) {
    replacing.propose(:opened_copy(opened))
  } else {
    toasts.show("That file isn't a planner design, so nothing has changed.", kind: :error)
  }
}
