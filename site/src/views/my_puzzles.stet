// The list of homemade puzzles, each with the stars that it has earned.
import icons { Icon }
import widgets/dialog
import widgets/toasts
import ../games
import ../homemade
import ../play
import ../rules/puzzles { key_for }
import ../rules/recipe { Recipe }
import ../rules/shelf { Listing }
import ../scores
import ./copy_link { CopyLink }
import ./picker { Stars }

pub view MyPuzzles() {
  <section id="my-puzzles" class="my-puzzles" tabindex="-1">
    <h2>"My puzzles"</h2>
    if homemade.listings.is_empty() {
      <p class="note">"There are none yet. Choose “Make your own”, or open a friend’s link."</p>
    } else {
      <ul>
        for listing in homemade.listings key listing.recipe.layout.code() {
          <Row listing={listing}/>
        }
      </ul>
    }
  </section>
}

action ask_to_remove(recipe: Recipe) {
  skip if running

  is_sure = await dialog.confirm(
    "Remove “{recipe.name}”?",
    detail: "If you add it again, its game and best score will come back.",
    accept: "Remove",
    is_destructive: true,
  )
  if is_sure { homemade.remove(recipe.layout) }
}

view Row(listing: Listing) {
  live key = key_for(listing.recipe.layout)
  live earned = scores.stars_earned(@key, listing.par)

  fn open() {
    if games.open_homemade(listing.recipe) {
      Window.scroll_into_view("stage")
      Window.scroll_into_view("title")
    } else {
      toasts.show("That puzzle has no par, so it can’t be played.", kind: :error)
    }
  }

  <li>
    <button
      class="plain name"
      aria-current={if @key == play.game.puzzle.key() { "true" } else { "false" }}
      on.click={open()}
    >
      {listing.recipe.name}
    </button>
    <Stars earned={@earned}/>
    <CopyLink
      class="ghost small"
      aria-label="Copy link to {listing.recipe.name}"
      recipe={listing.recipe}
    />
    <button
      class="ghost small"
      aria-label="Remove {listing.recipe.name}"
      on.click={ask_to_remove(listing.recipe)}
    >
      <Icon name={icons.trash_2}/>"Remove"
    </button>
  </li>
}
