// The looks to collect, each with the first kitten that had it.
import widgets/dialog
import ../focus
import ../game
import ../looks { Look }
import ../portrait/portrait { Portrait }
import ./cat_parts { Hearts }
import ./dialog_top { DialogTop }

pub view Album(on.close) {
  <dialog.Dialog class="album" aria-label="Album" on.close={on.close()}>
    <DialogTop on.close={on.close()}>"The kitten album"</DialogTop>
    <p id="album-progress">
      if game.album.size == Look.all.size and game.album.values().max() is some(last) {
        <b>"You filled the album in {game.record.cats[last].season} seasons!"</b>
      } else {
        "Raise a kitten with each look. You have {Look.all.size - game.album.size} to go. "
        "Click a page to plan for its look."
      }
    </p>
    <p>"A kitten with points counts only for the looks that ask for them."</p>
    <ul>
      for look in Look.all {
        <Snapshot
          look={look}
          on.pick={
            on.close()
            focus.plan_for(look, "album")
          }
        />
      }
    </ul>
  </dialog.Dialog>
}

view Snapshot(look: Look, on.pick) {
  <li id="look-{look.name}" class.found={game.album.has(look)}>
    <button class="plain" on.click={on.pick()}>
      <Hearts count={look.hearts}/>
      if game.album.get(look) is some(id) {
        cat = game.record.cats[id]
        <Portrait coat={cat.coat} seed={cat.markings}/>
        <b>{look.label}</b>
        <small>"{cat.name}, season {cat.season}"</small>
      } else {
        <Portrait coat={look.example()} seed={Int(look)}/>
        <b>{look.label}</b>
        <small>{look.recipe}</small>
      }
    </button>
  </li>
}
