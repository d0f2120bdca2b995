import icons { Icon }
import ../page_address

pub view Refusal() {
  if page_address.is_refused {
    <div class="refusal">
      <p role="alert">
        "That link can't be opened. It's cut short or damaged, or its route doesn't get home."
      </p>
      <button class="ghost icon" aria-label="Dismiss" on.click={page_address.dismiss_refusal()}>
        <Icon name={icons.x}/>
      </button>
    </div>
  }
}
