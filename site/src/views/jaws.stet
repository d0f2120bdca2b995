// The controls for turning, spelling and biting.
import icons { Icon }
import ../play
import ../rules/grid { Direction }
import ../wording

live status = if play.flight is not none {
  "Snap!"
} else if play.hint is some(hint) and play.word.is_empty() and play.missed_letter is none {
  wording.describe_hint(hint)
} else if play.is_stuck and not play.game.bites.is_empty() {
  "No word is safe to bite from here. Undo, and try another way."
} else if play.is_stuck and play.word.is_empty() {
  // Only a draft can be stuck from the start, and its maker needs to see why a word is refused.
  "No word is safe to bite from here. Spell one to see why."
} else if play.missed_letter is some(letter) {
  missed = "There's no {Char(letter)} left in the letters ahead."
  if play.is_ready { "{missed} {wording.describe_aim(play.aim, play.game)}" } else { missed }
} else {
  wording.describe_aim(play.aim, play.game)
}

// Whatever else there is to say, a bite that can be taken has its landing spelled out.
tested claim if play.is_ready {
  play.preview is some(shown)
    and play.game.ant.bearing(shown.landing) is some((direction, squares))
    and @status.contains("{squares} squares {direction.name}")
}

pub view Jaws() {
  <section class="jaws" aria-label="Your bite">
    <Compass/>
    <Spelling/>
    <Rack/>
    <p role="status" class.ready={play.is_ready} class.stuck={play.is_stuck}>{@status}</p>
    <button class="primary big" disabled={not play.is_ready} on.click={play.take_bite()}>
      "Bite!"
    </button>
  </section>
}

view Compass() {
  <div class="compass" role="group" aria-label="Facing">
    <span class="eyebrow">"Face"</span>
    for facing in [Direction.west, :north, :south, :east] key facing {
      <button
        class="icon face-{facing.name}"
        aria-label="Face {facing.name}"
        aria-pressed={play.aim.facing == facing}
        on.click={play.face(facing)}
      >
        <Icon name={icons.arrow_up}/>
      </button>
    }
  </div>
}

// The letters lie as they do on the ground, so the nearest is last when the ant faces west or
// north.
view Rack() {
  live is_reversed = play.aim.facing is :west | :north

  <div class="rack" role="group" aria-label="Letters ahead">
    for place in 0..play.letters.size {
      distance = if @is_reversed { play.letters.size - place } else { place + 1 }
      letter = play.letters.get(distance - 1) else continue
      <button
        class="plain tile"
        aria-pressed={play.aim.picks.has(distance)}
        on.click={play.toggle_letter(distance)}
      >
        "{Char(letter)}"
      </button>
    }
  </div>
}

// The word so far, and a blank for each nearer letter that it has yet to use.
view Spelling() {
  <div class="spelling" class.ready={play.is_ready}>
    <span class="word">"{play.word.pad_end(play.aim.reach(), fill: '_')}"</span>
    <button
      class="ghost icon"
      aria-label="Clear the word"
      disabled={play.word.is_empty()}
      on.click={play.clear_word()}
    >
      <Icon name={icons.x}/>
    </button>
  </div>
}
