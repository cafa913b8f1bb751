// Chooses a layout to design, a template to start it from, and blocks to add to it.
import icons { Icon }
import ../rules/block { Kind, Section, allows }
import ../rules/frame { page_columns, page_rows }
import ../rules/layout { Layout, columns }
import ../rules/templates { templates }
import ../state/designing
import ../state/planner
import ../state/replacing
import ./block_form { BlockForm }
import ./book_panel { Switch }

const optional_kinds = [Kind.notes, :hours, :habits, :small_month, :agenda, :heading]

pub view LayoutPanel() {
  <section>
    <div class="segmented" role="group" aria-label="Layout">
      for section in Section.all {
        <button aria-pressed={section == designing.section} on.click={designing.show(section)}>
          {section.title}
        </button>
      }
    </div>
    <Templates/>
    <Switch
      label="Two facing pages"
      is_on={designing.edited.is_spread}
      on.flip={designing.set_spread(value)}
    />
    if designing.section == :daily {
      <Switch
        label="Put daily pages in the book"
        is_on={planner.current.has_days}
        on.flip={planner.change(plan => plan.has_days = value)}
      />
    }
  </section>
  <section>
    <h2>"Add a block"</h2>
    <div class="chips">
      for kind in optional_kinds.filter(it => allows(designing.section, it)) key kind.title {
        <button class="small" aria-label="Add {kind.title}" on.click={designing.add(kind)}>
          <Icon name={icons.plus}/>{kind.title}
        </button>
      }
    </div>
  </section>
  <section>
    if designing.selected is some(index) and designing.edited.blocks.get(index) is some(chosen) {
      <BlockForm key={index} index={index} chosen={chosen}/>
    } else {
      <p class="muted">"Select a block on the page to change its label, its lines or its hours."</p>
    }
  </section>
}

view Templates() {
  <div class="templates" role="group" aria-label="Templates">
    for template in templates(designing.section) key template.name {
      <button
        class="plain"
        aria-pressed={template.layout == designing.edited}
        on.click={replacing.propose(:template(template.layout))}
      >
        <Diagram of={template.layout}/>
        {template.name}
      </button>
    }
  </div>
}

view Diagram(of: Layout) {
  <svg viewBox="-1 -1 {columns(of.is_spread) + 2} {page_rows + 2}" aria-hidden="true">
    for i, it in of.blocks key i {
      <rect
        class.dated={it.kind.is_required() or it.kind == :hours}
        x={it.frame.left}
        y={it.frame.top}
        width={it.frame.width()}
        height={it.frame.height()}
      />
    }
    if of.is_spread { <path d="M{page_columns} -1v{page_rows + 2}"/> }
  </svg>
}
