// The part of the level list that has the levels which were made here, or opened by a link.
import icons { Icon }
import widgets/dialog
import ../kept
import ../page_address
import ../progress
import ../rules/board { Board }
import ../rules/level { Level }
import ../rules/made { Made }
import ../shelf
import ./choice { Choice }
import ./link_box { LinkBox }

action ask_to_remove(id: Text, name: Text) {
  skip if running

  detail = "Its stars, bites and hints will be forgotten. Its link will still work."
  if await dialog.confirm("Remove “{name}”?", detail, accept: "Remove", is_destructive: true) {
    shelf.remove(id)
    kept.forget(id)
    progress.forget(id)
  }
}

pub view MadeList(under_way: [Text], on.choose: Level, on.remake: Board) {
  <h3 class="eyebrow">"Made and shared"</h3>
  <ul class="made" tabindex="-1">
    for shared in shelf.levels key shared.level.id {
      <Row
        shared={shared}
        is_under_way={under_way.has(shared.level.id)}
        on.choose={on.choose(shared.level)}
        on.remake={on.remake(shared.board)}
      />
    }
  </ul>
  if shelf.levels.is_empty() {
    <p class="tip">"Levels that you make, or open by a link, go here."</p>
  }
}

view Row(shared: Made, is_under_way: Bool, on.choose, on.remake) {
  var is_showing_link = false
  live name = shared.level.name

  <li>
    <Choice id={shared.level.id} name={@name} is_under_way={is_under_way} on.choose={on.choose()}/>
    <div class="offers">
      <button
        class="ghost"
        aria-expanded={@is_showing_link}
        on.click={@is_showing_link = not @is_showing_link}
      >
        <Icon name={icons.link}/>"Link"
      </button>
      <button class="ghost" on.click={on.remake()}><Icon name={icons.pencil}/>"Edit a copy"</button>
      <button class="ghost" on.click={ask_to_remove(shared.level.id, @name)}>
        <Icon name={icons.trash}/>"Remove"
      </button>
    </div>
    if @is_showing_link { <LinkBox address={page_address.address_of(shared)}/> }
  </li>
}
