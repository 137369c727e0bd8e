// The list of homemade puzzles, each with the stars that it has earned.
import widgets/toasts
import ../homemade
import ../play
import ../rules/game { stars }
import ../rules/puzzles { key_for }
import ../rules/shelf { Listing }
import ../scores
import ./picker { Stars }

pub view MyPuzzles() {
  <section id="my-puzzles" class="my-puzzles" tabindex="-1">
    <h2>"My puzzles"</h2>
    if homemade.listings.is_empty() {
      <p class="note">"There are none yet. Choose “Make your own”, or open a friend’s link."</p>
    } else {
      <ul>
        for listing in homemade.listings key listing.recipe.layout.code() { <Row listing={listing}/> }
      </ul>
    }
  </section>
}

view Row(listing: Listing) {
  live key = key_for(listing.recipe.layout)
  live earned = scores.best_under(@key).map(moves => stars(moves, listing.par)) else 0

  fn open() {
    if play.open_homemade(listing.recipe) {
      Window.scroll_into_view("stage")
      Window.scroll_into_view("title")
    } else {
      toasts.show("That puzzle has no par, so it can’t be played.", kind: :error)
    }
  }

  <li>
    <button
      class="plain name"
      aria-current={if @key == play.game.puzzle.key() { "true" } else { "false" }}
      on.click={open()}
    >
      {listing.recipe.name}
    </button>
    <Stars earned={@earned}/>
  </li>
}
