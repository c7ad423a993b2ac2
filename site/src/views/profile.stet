// One cat's large portrait, with the reason for each of its odds.
import widgets/dialog
import ../family { Name, longest_name }
import ../focus
import ../game
import ../genes { Gene }
import ../looks
import ../names
import ../portrait/portrait { Portrait }
import ../words
import ./cat_parts { CatName, HomeButtons }
import ./dialog_top { DialogTop }

pub view Profile(id: Size) {
  cat = game.record.cats[id]

  <dialog.Dialog class="profile" aria-label="About {cat.name}" on.close={focus.close_profile()}>
    <DialogTop on.close={focus.close_profile()}><CatName cat={cat}/></DialogTop>
    <div class="halves">
      <div class="stack">
        <div class="frame">
          <Portrait
            coat={cat.coat}
            seed={cat.markings}
            is_kitten={game.house.stage(id) == :kitten}
          />
        </div>
        <p><b>{looks.describe(cat.coat)}</b></p>
        <p id="story">{words.story(game.record, id)}</p>
        <Renaming id={id} name={cat.name}/>
      </div>
      <div class="stack">
        <dl>
          for gene in Gene.all {
            reading = game.reading(id, gene)
            <div class="gene-{gene.name}">
              <dt>"{gene.label} " <b>{reading.mark().label()}</b></dt>
              <dd>{words.reason(game.record, id, gene, game.readings(gene))}</dd>
            </div>
          }
        </dl>
        <HomeButtons id={id}/>
      </div>
    </div>
  </dialog.Dialog>
}

view Renaming(id: Size, name: Name) {
  var draft: Text = name
  live new_name = names.typed_name(@draft)
  live namesake = game.house.namesake(id, try @new_name)

  // An empty field is only waiting to be typed in.
  live flaw = if @draft.is_empty() { none } else { names.flaw_in(@draft) }

  <form on.submit={game.rename(id, @new_name else return)}>
    <input
      aria-label="Name"
      aria-describedby="name-refusal"
      aria-invalid={@flaw is not none or @namesake is not none}
      maxlength={longest_name}
      value={edit @draft}
    />
    <button disabled={@new_name is none or @new_name == name or @namesake is not none}>
      "Rename"
    </button>
  </form>

  // It's there while it's empty too, or a screen reader might not hear it change.
  <p id="name-refusal" class="danger" role="status">
    if @flaw is some(flaw) { {words.flaw(flaw)} }
    if @namesake is some(spelling) { "There’s already a cat called {spelling}." }
  </p>
}
