// The changes that replace a whole design or a whole layout, and which of them need a question.
import ./block { Block, Section }
import ./layout { Layout }
import ./plan { Plan }
import ./templates { templates }

// `pages` has the layout that's left when "Two facing pages" is switched.
pub type Replacement = new_planner(Plan) | opened_copy(Plan) | template(Layout) | pages(Layout)

pub fn Replacement.applied_to(self, take plan: Plan) -> Plan {
  match self {
    :new_planner(other) | :opened_copy(other) => plan = other
    :template(layout) | :pages(layout) => plan.set_layout(layout)
  }

  plan
}

// `untouched` is the new planner that a first visit would have.
pub fn Replacement.discards_work(self, plan: Plan, untouched: Plan) -> Bool {
  spec after = @applied_to(plan)

  // Unasked, nobody loses an entry, a title, their dates or a block of a layout that they made.
  claim result
    or plan == untouched
    or (after.entries == plan.entries
      and after.title == plan.title
      and after.range == plan.range
      and every section: Section {
        is_template(plan.layout(section))
          or every block in plan.layout(section).blocks { after.layout(section).blocks.has(block) }
      })

  match self {
    :new_planner(other) | :opened_copy(other) => plan != untouched and plan != other
    :template(layout) => not is_template(plan.layout(layout.section))
    :pages(layout) => not dropped_blocks(plan, layout).is_empty()
  }
}

fn is_template(layout: Layout) -> Bool { templates(layout.section).any(it => it.layout == layout) }

// The blocks that a plan would lose if it took this layout.
pub fn dropped_blocks(plan: Plan, layout: Layout) -> List<Block> {
  plan.layout(layout.section).blocks.filter(block => not layout.blocks.has(block))
}
