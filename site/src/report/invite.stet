// A link that gives a friend the same founders, to see what other eyes make of them.
import browser
import widgets/toasts
import ../rules/season { Setup }

pub view Invite(setup: Setup) {
  var link = link_to(setup)

  <div class="invite">
    <p class="muted">"Send a friend the same founders, and see what their blind spots breed."</p>
    <div>
      <input readonly aria-label="Link to this tree" value={@link}/>
      <button on.click={await copy_link(@link)}>"Copy link"</button>
    </div>
  </div>
  <toasts.ToastList/>
}

fn link_to(setup: Setup) -> Text {
  page = "{window.location.origin}{window.location.pathname}"
  "{page}?wood={setup.wood.name}&tree={setup.seed}"
}

fn copy_link(link: Text) {
  if await Clipboard.write(link) {
    toasts.show("The link is copied.", kind: :success)
  } else {
    toasts.show(
      "This browser wouldn’t copy it. Select the link, and copy it by hand.",
      kind: :error,
    )
  }
}
