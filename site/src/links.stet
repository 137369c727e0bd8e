// The links that carry homemade puzzles.
import browser
import router
import widgets/toasts
import ./games
import ./rules/recipe { Recipe }

pub fn address_of(recipe: Recipe) -> Text {
  "{window.location.origin}{window.location.pathname}#{recipe.fragment()}"
}

// Opens the puzzle that's in the page's address, or says why not. Returns whether it opened one.
pub fn follow() -> Bool {
  fragment = router.fragment()
  if fragment.is_empty() { return false }

  // Left in the address, it would be opened again by every reload.
  router.replace("/")
  recipe = Recipe.read(fragment) else {
    refuse("That link is damaged, or isn’t a puzzle from the workshop. Ask for it again.")
    return false
  }

  is_open = games.add_homemade(recipe)
  if not is_open {
    refuse("That link’s puzzle has no par, so it can’t be played.")
  }

  is_open
}

// It stays until it's dismissed, since the link may have been opened in a tab that's behind.
fn refuse(reason: Str) { toasts.show(reason, kind: :error, duration: 0s) }
