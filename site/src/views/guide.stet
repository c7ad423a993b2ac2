// How to play, and how the genes work.
import widgets/dialog
import ../genes { Gene }
import ../household { cushions, most_litters, shelter_fee }
import ../looks { Look }
import ./cat_parts { FaceIcon }
import ./dialog_top { DialogTop }

table effect(gene: Gene) -> (Look, Str) {
  :gray      => (:gray, "softens black to gray, and orange to cream.")
  :long      => (:lion, "gives a ruff and a plume of a tail.")
  :chocolate => (:chocolate, "warms black to brown. Orange fur hides it.")
  :points    => (:dark_point, "make a pale body and blue eyes.")
  :plain     => (:black, "takes away the stripes. Orange fur hides it.")
}

pub view Guide(on.close) {
  <dialog.Dialog class="guide" aria-label="How to play" on.close={on.close()}>
    <DialogTop on.close={on.close()}>"How to play"</DialogTop>
    <p>
      "Each season, choose a pair and meet their kittens. You have {cushions} cushions, so keep the "
      "most promising cats and find homes for the rest. Grant the neighbors’ wishes with cats that "
      "were born here to earn hearts, and try to fill the album. Close kin can’t be paired, and a "
      "cat retires after {most_litters} litters, so take in a stray now and then. A cat "
      "that you’ve promised away leaves when the season ends, so until then you can still keep it."
    </p>
    <h3>"Plan for a look"</h3>
    <p>
      "Click a wish or a page of the album to make its look your goal, or press “Plan for a look” to "
      "choose or clear one. The plan lists every pair that could have it, best first, counting the "
      "new kittens, promised cats and the stray. A row gives the chance for each kitten, the chance "
      "of at least one in their next litter, and anything that has to happen first. Littermates "
      "share their parents, so if their mother doesn’t carry gray, none of them is gray."
    </p>
    <p>
      "While you have a goal, each cat’s card gives its best mate and their litter’s chance, to help "
      "you choose whom to keep. The goal lasts until you change it."
    </p>
    <h3>"Ask the shelter"</h3>
    <p>
      "If nobody seems to have a gene that you need, press “Ask the shelter” by the door. Choose the "
      "gene and pay {shelter_fee} hearts, and a stray with two copies comes at once, so each of its "
      "kittens will get one. Its coat always shows the gene, so a stray for chocolate or plain is "
      "never all orange. The rest is up to chance."
    </p>
    <p>
      "It takes the place of any stray who was waiting. Like any other, it needs a cushion, and goes "
      "when the season ends unless you take it in. You can ask as often as you can pay, but hearts "
      "for a promised cat can’t be spent until it has left."
    </p>
    <h3>"Five genes can hide"</h3>
    <p>
      "A kitten shows one of these only if it gets a copy from both parents. A cat with one copy "
      "carries it unseen, and passes it on half the time."
    </p>
    <ul>
      for gene in Gene.all {
        (look, sentence) = effect(gene)
        <li class="gene-{gene.name}">
          <FaceIcon coat={look.example()} seed={Int(gene)}/>
          <span><b>{gene.label}</b> " {sentence}"</span>
        </li>
      }
    </ul>
    <h3>"Orange, black and white never hide"</h3>
    <p>
      "A son gets his orange or black on the X from his mother. A daughter gets an X from each "
      "parent, and if they differ she’s a tortoiseshell, with patches all her own. One copy of "
      "white gives socks and a bib, and two give much more. A tortoiseshell with white is a calico."
    </p>
    <h3>"The chart knows only what you do"</h3>
    <p>
      "Its odds come from the coats and parents that you’ve seen, and from how common each gene is "
      "in strays. It says “certain” only when there’s no other explanation. It never says 0%, "
      "since a carrier might always have kept its secret by luck."
    </p>
    <p>
      "Click a cat on the chart for the reasons behind its odds. With a keyboard, Tab to a cat, go to "
      "any other with the arrow keys, and press Enter."
    </p>
  </dialog.Dialog>
}
