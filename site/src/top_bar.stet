// The bar along the top, which has different buttons for the author and for a colleague.
import browser
import icons { Icon }
import router
import widgets/dialog
import ./document
import ./file_menu { FileMenu }
import ./guide { GuideButton }
import ./mode
import ./share_link { to_fragment }
import ./writing

pub view TopBar() {
  <header>
    <h1><Icon class="logo" name={icons.panels_top_left}/>"Scamp"</h1>
    if document.shared is :outline(outline) {
      <p class="wide-only">"A shared sketch. Click what's blue to go through it."</p>
      <div class="actions">
        <button class="ghost" on.click={leave_shared()}>"My outline"</button>
        <button
          class="primary"
          on.click={if await document.replace_with(outline) { leave_shared() }}
        >
          "Edit a copy"
        </button>
      </div>
    } else {
      <p class="wide-only">
        if mode.is_presenting {
          "Click what's blue to go through the screens."
        } else {
          "Wireframes from an outline"
        }
      </p>
      <div class="actions">
        <GuideButton/>
        <FileMenu/>
        <ShareButton/>
        <button class="primary" on.click={mode.toggle_presenting()}>
          <Icon name={if mode.is_presenting { icons.pencil } else { icons.play }}/>
          if mode.is_presenting { "Edit" } else { "Present" }
        </button>
      </div>
    }
  </header>
}

fn leave_shared() {
  mode.start_writing()
  router.push("#")
}

view ShareButton() {
  var link: Text? = none

  fn make_link() {
    @link = "{window.origin}{window.location.pathname}#{to_fragment(writing.text)}"
  }

  <button class="ghost" aria-label="Share" on.click={make_link()}>
    <Icon name={icons.link}/><span class="wide-only">"Share"</span>
  </button>
  if @link is some(link) { <ShareDialog link={link} on.close={@link = none}/> }
}

view ShareDialog(link: Str, on.close) {
  var notice = ""

  action copy_link() {
    skip if running

    @notice = if await Clipboard.write(link) { "Copied." } else { "Please copy it from the field." }
  }

  <dialog.Dialog aria-label="Share these screens" on.close={on.close()}>
    <div class="stack">
      <h2>"Share these screens"</h2>
      <p>
        "Anyone with this link can click through them. It holds the outline as it is now, so send a new link after you make changes."
      </p>
      <input aria-label="Link" readonly value={link}/>
      <div class="row">
        <span role="status">{@notice}</span>
        <button class="end" on.click={on.close()}>"Close"</button>
        <button class="primary" autofocus on.click={copy_link()}>"Copy the link"</button>
      </div>
    </div>
  </dialog.Dialog>
}
