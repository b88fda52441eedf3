import icons { Icon }
import ../making/design { Design }
import ../sharing
import ./overlay { Overlay }

pub view Share(design: Design, on.close) {
  var address = sharing.address_of(design)
  var notice = ""

  action copy_address() {
    skip if running

    @notice = if await Clipboard.write(@address) {
      "Copied."
    } else {
      "This browser wouldn't copy it. Select the address, and copy it yourself."
    }
  }

  <Overlay title="Share a cave" on.close={on.close()}>
    <p>
      "This address holds all of " <strong class="cave-name">{design.name}</strong>
      ", but none of your pearls or moves. Whoever opens it gets a copy of their own."
    </p>
    <textarea aria-label="Address" readonly value={@address}></textarea>
    <div class="row">
      <button class="primary" autofocus on.click={copy_address()}>
        <Icon name={icons.clipboard_copy}/>"Copy"
      </button>
      <p role="status">{@notice}</p>
    </div>
  </Overlay>
}
