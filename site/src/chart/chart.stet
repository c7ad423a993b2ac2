// The family chart's panel, which follows one gene at a time.
import ../focus
import ../game
import ../genes { Gene }
import ./drawing { Drawing }
import ./zooming { ZoomFrame }

pub view Chart() {
  var is_tall = false

  <section
    class="chart panel gene-{focus.gene.name}"
    class.tall={@is_tall}
    class.covered={focus.shows_plan}
    aria-label="Family chart"
  >
    <header>
      <h2>"Who carries " <em>{focus.gene.noun}</em> "?"</h2>
      <div class="genes" role="group" aria-label="Gene to follow">
        for gene in Gene.all {
          <button
            class="plain gene-{gene.name}"
            aria-pressed={gene == focus.gene}
            on.click={focus.follow(gene)}
          >
            {gene.label}
          </button>
        }
      </div>
      <button class="ghost small resize" on.click={@is_tall = not @is_tall}>
        if @is_tall { "Smaller chart" } else { "Larger chart" }
      </button>
    </header>
    <ZoomFrame is_tall={@is_tall}><Drawing/></ZoomFrame>
    if game.house.season == 1 {
      <p class="welcome">
        "Any cat may be hiding a coat that only its kittens will show. Each number is the chance of "
        "that. Choose a pairing, and watch the odds move with every birth."
      </p>
    }
  </section>
}
