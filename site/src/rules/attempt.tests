import ../levels/campaign

const lunch = campaign.levels[3].checked()

const ham = `{"facing":"west","word":"HAM"}`
const mud = `{"facing":"north","word":"MUD"}`
const bone = `{"facing":"east","word":"BONE"}`

// These bites, and one hint that was taken after HAM.
fn text_with(bites: Str) -> Text {
  hints = `{"charges":[{"position":[{"facing":"west","length":3}],"kind":"nudge"}]}`
  `{"bites":[` + bites + `],"hints":` + hints + "}"
}

test "kept bites are played again" {
  resumed = resume(lunch, text_with("{ham},{mud}"))
  expect resumed.hints.size() == 1 and resumed.kept_text() == text_with("{ham},{mud}")
  expect (resumed.game.ant.x, resumed.game.ant.y) == (6, 6) and resumed.game.seeds.is_empty()
}

test "a level starts afresh if its bites can't be read, can't all be played, or get home" {
  bites = each(
    "3",
    `{"facing":"up","word":"HAM"}`,
    `{"facing":"west","word":""}`,
    `{"facing":"west","word":"ham"}`,
    `{"facing":"west","word":"HÄM"}`,
    "{ham},{ham}",
    "{ham},{mud},{bone}",
  )
  expect resume(lunch, text_with(bites)) == resume(lunch, none)
}

expect resume(lunch, each("", "null", "[]", "\{")).game == lunch.start
