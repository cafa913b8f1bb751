// The ways that someone's work could be lost.
import json
import test_tabs { BrowserTab, open_tab, wait }
import ../rules/block { Options }
import ../rules/samples { range }

with test_tabs

fn saved_plan(tab: BrowserTab) -> Plan { json.decode<Plan>(tab.stored(:local, "plan") else "") }

// Opens a tab that has saved a plan, at one of its tools.
fn open_tool(name: Str) -> BrowserTab {
  tab = open_tab("/")
  tab.click("3 months")
  tab.click(name)
  tab
}

// Another tab saves a change while this one is frozen, so this one doesn't hear of it.
fn miss_a_save(tab: BrowserTab, make_change: fn(edit Plan)) -> Plan {
  var theirs = saved_plan(tab)
  make_change(edit theirs)
  tab.store(:local, "plan", json.encode(theirs), is_heard: false)
  theirs
}

test "adding a block doesn't erase a label that this tab hadn't heard of" {
  tab = open_tool("Layouts")
  labeled = saved_plan(tab).weekly.with_options(8, Options { label: "Meals" })
  _ = miss_a_save(tab, plan => plan.set_layout(labeled))
  tab.click("Add Notes")
  expect saved_plan(tab).weekly.blocks[8].options.label == "Meals"
}

test "looking at the dates doesn't erase those that this tab hadn't heard of" {
  tab = open_tool("Layouts")
  theirs = miss_a_save(tab, plan => plan.range = range("2028-02-01", "2028-02-29"))
  tab.click("Book")
  wait(1s)
  expect saved_plan(tab).range == theirs.range
}

test "deleting an entry doesn't delete another that has taken its id" {
  tab = open_tool("Entries")
  _ = miss_a_save(tab, plan => {
    plan.entries = plan.entries.filter(it => it.title != "Payday")
    plan.put_entry(none, "Choir", :weekly(:monday), true)
  })

  tab.click("Delete Payday")
  expect saved_plan(tab).entries.map(it => it.title).has("Choir")
}
