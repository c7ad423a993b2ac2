// The title, the score, and the way to everything that isn't part of a season.
import icons { Icon }
import ../game
import ../looks { Look }
import ./album { Album }

pub view Masthead() {
  var shows_album = false

  <header class="masthead">
    <h1>"What the Cat Carries"</h1>
    <p id="season">"Season {game.house.season}"</p>
    <p id="hearts">
      <span class="hearts" aria-hidden="true">"♥ "</span>
      {game.house.hearts().with_noun("heart", "hearts")}
    </p>
    <nav>
      <button
        id="album"
        class.primary={game.album.size == Look.all.size}
        on.click={@shows_album = true}
      >
        <Icon name={icons.book_heart}/>
        "Album: {game.album.size} of {Look.all.size}"
      </button>
    </nav>
  </header>
  if @shows_album { <Album on.close={@shows_album = false}/> }
}
