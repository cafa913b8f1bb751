// Replaces a design or a layout, and asks first if that would discard someone's work.
import widgets/toasts
import ../rules/plan { Plan }
import ../rules/replacement { Replacement }
import ./designing
import ./planner

// An answer only counts for the plan that was shown when the question was asked.
pub data Question { shown: Plan, replacement: Replacement }

pub var question: Question? = none

pub fn propose(replacement: Replacement) {
  if not replacement.discards_work(planner.current, Plan.starter(planner.today)) {
    carry_out(replacement)
  } else if planner.shows_the_latest() {
    @question = Question { shown: planner.current, replacement }
  }
}

pub fn cancel() { @question = none }

pub fn agree() {
  planner.catch_up()
  withdraw_if_outdated()
  if @question.take() is some(asked) { carry_out(asked.replacement) }
}

task follow_other_tabs {
  restart on planner.current

  withdraw_if_outdated()
}

fn withdraw_if_outdated() {
  if @question is some(asked) and asked.shown != planner.current {
    @question = none
    toasts.show("Another tab changed the design, so nothing was replaced.", kind: :warning)
  }
}

fn carry_out(replacement: Replacement) {
  replaced = replacement.applied_to(planner.current)
  if replacement is :template(_) | :pages(_) {
    if planner.change(plan => plan = replaced) { designing.select(none) }
  } else if replaced == planner.current {
    toasts.show("That's the design you have already.")
  } else if planner.change(plan => plan = replaced) {
    toasts.show("The design has been replaced. Undo brings the last one back.")
  }
}
