// A cat's odds for every gene, as small bars.
import ../game
import ../genes { Gene }

pub view GeneBars(id: Size) {
  <dl>
    for gene in Gene.all { <GeneBar id={id} gene={gene}/> }
  </dl>
}

view GeneBar(id: Size, gene: Gene) {
  reading = game.reading(id, gene)

  <div
    class="gene-bar gene-{gene.name}"
    class.shows={reading.mark() == :shows}
    class.certain={reading.mark() == :certain}
    style.background-size="{(reading.chance() * 100.0).round()}% 100%"
  >
    <dt>{gene.label}</dt>
    <dd>{reading.mark().label()}</dd>
  </div>
}
