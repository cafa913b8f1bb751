// Says what a replacement would discard, and asks whether to go on.
import widgets/dialog { AlertDialog }
import ../rules/layout { Layout }
import ../rules/plan { Plan }
import ../rules/replacement { dropped_blocks }
import ../state/replacing { Question }
import ./design_files { download_copy }

data Wording { heading: Text, loss: Text, agree: Text }

fn wording_of(asked: Question) -> Wording {
  match asked.replacement {
    :new_planner(_) => for_design("Start over?", asked.shown)
    :opened_copy(_) => for_design("Open this copy?", asked.shown)
    :template(layout) => for_template(asked.shown.layout(layout.section))
    :pages(layout) => for_one_page(asked.shown, layout)
  }
}

fn for_design(heading: Str, shown: Plan) -> Wording {
  entries = shown.entries.size.with_noun("entry", "entries")
  Wording {
    heading,
    loss: "The design that you have now would go, with its {entries}, its layouts, its dates and its look.",
    agree: "Replace it",
  }
}

fn for_template(own: Layout) -> Wording {
  blocks = own.blocks.size.with_noun("block", "blocks")
  Wording {
    heading: "Use this template?",
    loss: "Your own {own.section.name} layout would go, with its {blocks}.",
    agree: "Replace it",
  }
}

fn for_one_page(shown: Plan, layout: Layout) -> Wording {
  names = dropped_blocks(shown, layout).map(block => "“{block.name(shown.first_weekday)}”")
  blocks = names.size.with_noun("block", "blocks")
  Wording {
    heading: "Go back to one page?",
    loss: "You would lose {blocks} from the second page: {names.join(", ")}.",
    agree: "Remove {blocks}",
  }
}

pub view QuestionDialog(asked: Question) {
  live words = wording_of(asked)

  <AlertDialog aria-label={@words.heading} aria-describedby="loss" on.close={replacing.cancel()}>
    <form on.submit={replacing.agree()}>
      <h2>{@words.heading}</h2>
      <p id="loss">{@words.loss}</p>
      <footer>
        if asked.replacement is :new_planner(_) | :opened_copy(_) {
          <button type="button" on.click={download_copy()}>"Download it first"</button>
        }
        <button type="button" autofocus on.click={replacing.cancel()}>"Cancel"</button>
        <button class="danger">{@words.agree}</button>
      </footer>
    </form>
  </AlertDialog>
}
