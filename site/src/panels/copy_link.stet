// The button that copies a link to the ride under review, or shows it if the browser refuses.
import browser
import icons { Icon }
import widgets/toasts
import ../dispatch
import ./modal { Modal }

pub view CopyLink() {
  var refused: Text? = none

  fn copy_link() {
    link = dispatch.link_to_review()
    if await Clipboard.write(link) {
      toasts.show("Link copied.", kind: :success)
    } else {
      @refused = link
    }
  }

  <button on.click={await copy_link()}><Icon name={icons.link}/>"Copy link"</button>
  if @refused is some(link) {
    <Modal title="Copy this link" on.close={@refused = none}>
      <p>"This browser wouldn't copy it for you."</p>
      <textarea
        aria-label="Link"
        readonly
        autofocus
        value={link}
        on.mount={element.select()}
      ></textarea>
    </Modal>
  }
}
