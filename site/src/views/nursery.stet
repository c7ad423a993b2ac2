// The panel where a season is played: first its litter, and then the pairing for the next.
import widgets/tabs
import ../game
import ./basket { Basket }
import ./pairing { Pairing }

table Step | label: Str {
  litter   | "This litter"
  pairing  | "Next pairing"
}

pub view Nursery() {
  <section id="nursery" class="nursery panel" aria-label="Nursery" tabindex="-1">
    if game.house.litter is none {
      <h2>"Choose a pairing"</h2>
      <Pairing/>
    } else {
      <Steps key={game.house.season}/>
    }
  </section>
}

view Steps() {
  var step = Step.litter

  <tabs.Tabs
    id="steps"
    aria-label="Steps"
    items={Step.all}
    selected={@step}
    on.select={@step = value}
  >
    view label(step) { {step.label} }
  </tabs.Tabs>
  <tabs.Panel id="steps">
    match @step {
      :litter => <Basket on.done={@step = :pairing}/>
      :pairing => <Pairing/>
    }
  </tabs.Panel>
}
