// A link that gives a friend the same founders, to see what other eyes make of them.
import widgets/toasts
import ../link
import ../rules/season { Setup }

pub view Invite(setup: Setup) {
  var address = link.to(setup)

  <div class="invite">
    <p class="muted">"Send a friend the same founders, and see what their blind spots breed."</p>
    <div>
      <input readonly aria-label="Link to this tree" value={@address}/>
      <button on.click={await copy_link(@address)}>"Copy link"</button>
    </div>
  </div>
  <toasts.ToastList/>
}

fn copy_link(address: Text) {
  if await Clipboard.write(address) {
    toasts.show("The link is copied.", kind: :success)
  } else {
    toasts.show(
      "This browser wouldn’t copy it. Select the link, and copy it by hand.",
      kind: :error,
    )
  }
}
