// The button that copies a homemade puzzle's link, or shows it if the browser won't.
import browser
import icons { Icon }
import widgets/dialog
import widgets/toasts
import ../links
import ../rules/recipe { Recipe }

pub view CopyLink(recipe: Recipe, ...button) {
  var shown: Text? = none

  action copy_link() {
    skip if running

    link = links.address_of(recipe)
    if await Clipboard.write(link) { toasts.show("Link copied.") } else { @shown = link }
  }

  <button ... on.click={copy_link()}><Icon name={icons.link}/>"Copy link"</button>
  if @shown is some(link) {
    <dialog.Dialog class="stack" aria-label="Copy the link" on.close={@shown = none}>
      <h2>"Copy the link"</h2>
      <p>"This browser wouldn’t copy it, so here it is to copy by hand."</p>
      <textarea
        aria-label="Link"
        readonly
        autofocus
        value={link}
        on.mount={element.select()}
      ></textarea>
      <button on.click={@shown = none}>"Close"</button>
    </dialog.Dialog>
  }
}
