// Naming a draft that the ant has got home on, and its link.
import unicode
import ../page_address
import ../rules/made
import ../wording
import ../workshop
import ./link_box { LinkBox }
import ./titled_dialog { TitledDialog }

// The editor has no room for Share, so it opens it in a dialog.
pub view ShareButton(par: Int) {
  var is_open = false

  <button on.click={@is_open = true}>"Share"</button>
  if @is_open {
    <TitledDialog
      title="Share your level"
      class="sharing"
      aria-label="Share your level"
      on.close={@is_open = false}
    >
      <Share par={par}/>
    </TitledDialog>
  }
}

pub view Share(par: Int) {
  var is_renaming = false
  var shortcut = workshop.shortcut()

  <div class="share">
    if @shortcut is some(found) { <p role="status">{wording.describe_par(par, found)}</p> }
    if workshop.named is some(shared) and not @is_renaming {
      <div class="named">
        <h3><bdi>{shared.level.name}</bdi></h3>
        <button class="ghost" on.click={@is_renaming = true}>"Rename"</button>
      </div>
      <LinkBox address={page_address.address_of(shared)}/>
    } else {
      <Naming on.named={@is_renaming = false}/>
    }
  </div>
}

view Naming(on.named) {
  var name = workshop.named?.level.name else ""
  var was_refused = false

  fn submit() {
    trimmed = unicode.trim(@name)
    if not made.is_name(trimmed) {
      @was_refused = true
      return
    }

    workshop.name_level(trimmed)
    on.named()
  }

  <form on.submit={submit()}>
    <input aria-label="Name" placeholder="Name your level" dir="auto" autofocus value={edit @name}/>
    <button class="primary">"Get link"</button>
    if @was_refused {
      <p role="alert">"A name has 1 to {made.longest_name} characters."</p>
    }
  </form>
}
