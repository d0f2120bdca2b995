import icons { Icon }
import ../links

pub view Refusal() {
  if links.is_refused {
    <div class="refusal">
      <p role="alert">
        "That link is damaged or cut short, so it can't be opened. Ask for it again."
      </p>
      <button class="ghost icon" aria-label="Dismiss" on.click={links.dismiss_refusal()}>
        <Icon name={icons.x}/>
      </button>
    </div>
  }
}
