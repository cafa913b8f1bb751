// How long a choice of pages lasts.
import test_tabs { css, open_tab, wait }
import ../browsing { save_in_another_tab }
import ../rules/plan { Plan }
import ../views/print_steps { asked_to_print, choice_in, choose, choosing, fortnight, press_print }

with test_tabs

test "a choice is for one printing, and is neither saved nor a step for Undo" {
  set_time_limit(2m)
  tab = open_tab("/")
  tab.click("2028")
  tab.click("2027")
  saved = tab.stored(:unsent, "plan")
  tab.click("Print…")
  choose(tab, "89", "100")
  press_print(tab)
  expect tab.count(css(".printed-side")) == 12
  tab.set_printing(false)
  expect saved is not none and tab.stored(:unsent, "plan") == saved

  // This is the browser's own Print command.
  tab.set_printing(true)
  expect tab.count(css(".printed-side")) == 136
  tab.set_printing(false)

  for _ in 0..2 {
    tab.click("Print…")
    expect choice_in(tab) == ("1", "136")
    choose(tab, "89", "100")
    tab.click("Cancel")
  }

  tab.click("Undo")
  expect tab.value("First day") == "2028-01-01"
}

test "the browser's own Print command ignores a choice that's still in the dialog" {
  tab = open_tab("/")
  tab.click("3 months")
  tab.click("Print…")
  choose(tab, "5", "8")
  tab.set_printing(true)
  expect tab.count(css(".printed-side")) == 40
}

test "nothing is printed if the design changes just after Print is pressed" {
  tab = choosing("5", "8")
  tab.click("Print or save as PDF")
  save_in_another_tab(tab, fortnight)
  wait(1s)
  expect tab.is_visible("The design has just changed, so nothing was printed.")
  expect tab.count(css(".printout")) == 0
}

test "a choice whose printing never began lapses, when its pages go or the dialog opens" {
  tab = asked_to_print(Plan { ..fortnight, has_days: true })
  choose(tab, "13", "16")
  tab.click("Print or save as PDF")
  wait(1s)
  expect tab.count(css(".printed-side")) == 4
  if each(true, false) {
    save_in_another_tab(tab, fortnight)
    expect tab.count(css(".printed-side .sheet")) == 12
  } else {
    tab.click("Print…")
    tab.click("Cancel")
    tab.set_printing(true)
    expect tab.count(css(".printed-side .sheet")) == 28
  }
}
