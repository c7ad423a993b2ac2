// The title, the score, and the way to everything that isn't part of a season.
import icons { Icon }
import widgets/dialog
import ../focus
import ../game
import ../looks { Look }
import ./album { Album }
import ./guide { Guide }

action ask_to_start_over() {
  skip if running

  detail = "Your cats, their chart and the album will be gone for good."
  if await dialog.confirm(
    "Start a new household?",
    detail: detail,
    accept: "Start over",
    is_destructive: true,
  ) {
    game.start_over()
  }
}

pub view Masthead() {
  var shows_album = false
  var shows_guide = false

  <header class="masthead">
    <h1>"What the Cat Carries"</h1>
    <p id="season">"Season {game.house.season}"</p>
    <p id="hearts">
      <span class="hearts" aria-hidden="true">"♥ "</span>
      {game.house.hearts().with_noun("heart", "hearts")}
    </p>
    if game.house.goal is some(look) {
      <p id="goal"><Icon name={icons.target}/>"Goal: {look.label}"</p>
    }
    <nav>
      <button id="open-plan" on.click={focus.open_plan("open-plan")}>"Plan for a look"</button>
      <button
        id="album"
        class.primary={game.album.size == Look.all.size}
        on.click={@shows_album = true}
      >
        <Icon name={icons.book_heart}/>
        "Album: {game.album.size} of {Look.all.size}"
      </button>
      <button class="ghost" on.click={@shows_guide = true}>"How to play"</button>
      <button class="ghost" on.click={ask_to_start_over()}>"New game"</button>
    </nav>
  </header>
  if game.is_save_unreadable {
    <p class="notice" role="status">"Your saved game couldn’t be read, so this is a new one."</p>
  }
  <dialog.ConfirmDialog/>
  if @shows_guide { <Guide on.close={@shows_guide = false}/> }
  if @shows_album { <Album on.close={@shows_album = false}/> }
}
