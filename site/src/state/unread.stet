// The saves that couldn't be read, which are kept as they were until the person dismisses them.
import json { Json }
import page { StorageArea }
import storage
import ../rules/plan { Plan }
import ./planner

data Unread { texts: List<Text> = [] }
Unread is Json

// A slot sets aside the text that it saves over, but only the latest, so each is copied to here.
live kept = storage.slot("unread", Unread {}, area: :unsent)

pub live texts = @kept.value.texts

// The keys of the planner's slots, in this version's area and the earlier ones'.
const areas = [StorageArea.unsent, :local]
const saved_key = "plan"
const set_aside_key = "plan.unread"

live other_tabs = storage.watch(saved_key, on.outside_change: collect())

task follow_saves {
  restart on planner.current

  collect()
}

fn collect() {
  for area in areas {
    if Storage.get(area, set_aside_key) is some(text) { keep(text) }
    if Storage.get(area, saved_key) is some(text) and json.try_decode<Plan>(text) is none {
      keep(text)
    }
  }
}

fn keep(text: Str) {
  if @texts.has(text) { return }
  @kept.change(it => if not it.texts.has(text) { it.texts.push(text) })
}

// The originals go first, or another tab could collect them again.
pub fn dismiss(text: Str) {
  planner.save_if_unreadable()
  for area in areas {
    for key in [saved_key, set_aside_key] {
      if Storage.get(area, key) == text { _ = Storage.set(area, key, none) }
    }
  }

  @kept.change(it => it.texts.retain(other => other != text))
}
