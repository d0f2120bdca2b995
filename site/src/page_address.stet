// The address that opens a made level, and what happens when one is followed. The level is after
// the `#`, which a browser doesn't send to any server. Its format is in rules/link.stet.
import browser
import router
import ./play
import ./rules/link
import ./rules/made { Made }
import ./shelf

var origin = window.origin
live path = router.url.cut('#').0.cut('?').0

// Whether the last link was refused, until the player has read that.
pub var is_refused = false

pub fn address_of(shared: Made) -> Text { "{@origin}{@path}#{link.write(shared)}" }

pub fn follow(fragment: Str) {
  // If the link stayed in the address, a reload would open it in place of the level that's open.
  router.replace(Href.on_this_site(@path) else "/")
  opened = link.read(fragment)
  @is_refused = opened is none
  if opened is some(shared) {
    shelf.add(shared)
    play.open(shared.level)
  }
}

pub fn dismiss_refusal() { @is_refused = false }
