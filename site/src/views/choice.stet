import ../play
import ../progress
import ./stars { StarRow }

// A level's button in the level list.
pub view Choice(id: Str, name: Str, number: Int? = none, is_under_way: Bool, on.choose) {
  <button class="plain choice" aria-current={play.level?.id == id} on.click={on.choose()}>
    if number is some(shown) { <b>"{shown}"</b> }
    <bdi class="name">{name}</bdi>
    <StarRow earned={progress.stars(id)}/>
    if is_under_way { <span class="under-way">"Under way"</span> }
  </button>
}
