// Choosing a gene, and paying the shelter for a stray that has two copies of it.
import widgets/dialog
import ../focus
import ../game
import ../genes { Gene }
import ../household { shelter_fee }
import ../words

pub view Shelter() {
  // None is chosen at first, so that a key that's held down can't spend hearts.
  var chosen: Gene? = none
  live shortfall = game.house.shortfall()

  <dialog.Dialog class="shelter" aria-label="The shelter" on.close={focus.close_shelter()}>
    <h2>"The shelter"</h2>
    <form
      on.submit={
        game.ask_shelter(@chosen else return)
        focus.close_shelter(has_paid: true)
      }
    >
      <p>"A stray with two copies of one gene will come to the door. The rest is up to chance."</p>
      <fieldset>
        <legend>"Which gene?"</legend>
        for gene in Gene.all {
          <label class="gene-{gene.name}">
            <input type="radio" name="gene" checked={@chosen == gene} on.change={@chosen = gene}/>
            {gene.label}
          </label>
        }
      </fieldset>
      <p class="muted">
        "Its coat will show it, so one for chocolate or plain is never all orange."
      </p>

      // Another tab may change this while the player is choosing.
      <div id="shelter-warning" role="status">
        if @shortfall is some(reason) {
          <p class="notice">{words.shortfall(reason, game.house.hearts())}</p>
        } else if game.house.stray is some(stray) {
          <p class="notice">"{stray.cat.name} is at the door, and would go to make way."</p>
        }
      </div>
      <footer>
        <button type="button" on.click={focus.close_shelter()}>"Cancel"</button>
        <button
          class="primary"
          aria-describedby="shelter-warning"
          disabled={@chosen is none or @shortfall is not none}
        >
          "Pay {shelter_fee} hearts"
        </button>
      </footer>
    </form>
  </dialog.Dialog>
}
