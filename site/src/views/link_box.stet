import icons { Icon }

// A link as text, and a button that copies it.
pub view LinkBox(address: Str) {
  var was_copied: Bool? = none

  <div class="link-box">
    <code>{address}</code>
    <button autofocus on.click={@was_copied = await Clipboard.write(address)}>
      <Icon name={icons.clipboard}/>"Copy"
    </button>
    <p role="status">
      match @was_copied {
        some(true) => "Copied."
        some(false) => "This browser wouldn't copy it. Select the link, and copy that."
        none => "Send this link to a friend."
      }
    </p>
  </div>
}
