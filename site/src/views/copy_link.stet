// A button that copies a link to the web. If the browser won't, the link is shown to copy by hand.
import icons
import widgets/dialog { Dialog }
import widgets/toasts
import ../desk
import ./icon_button { IconButton }

pub view CopyLink() {
  var uncopied: Text? = none

  action copy_link() {
    skip if running

    link = desk.link()
    if await Clipboard.write(link) {
      toasts.show("Link copied. It holds this web, its name, the patience and the longest train.")
    } else {
      @uncopied = link
    }
  }

  <IconButton label="Copy link" icon={icons.link} on.click={copy_link()}/>
  if @uncopied is some(link) {
    <Dialog aria-label="Link to this web" on.close={@uncopied = none}>
      <label>
        "This browser wouldn't copy the link, so select it all and copy it from here."
        <input readonly autofocus value={link}/>
      </label>
      <footer><button on.click={@uncopied = none}>"Close"</button></footer>
    </Dialog>
  }
}
