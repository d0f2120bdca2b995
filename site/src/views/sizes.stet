// Columns and Rows, which report what the player does. The resize is in rules/resizer.stet.
import ../focus
import ../keys
import ../rules/board
import ../workshop

// A browser waits as long as this for the next key of an option.
const typing_gap_ms = 1000.0

pub view Sizes() {
  // A list gets no blur if the editor or the page goes while it has the focus.
  task leave_without_blur {
    on_exit(() => workshop.end_resize())
    loop {
      await Window.wait_for(["pagehide", "visibilitychange"])
      workshop.end_resize()
    }
  }

  <div class="sizes">
    <SizeList
      label="Columns"
      size={workshop.drawn.width()}
      most={board.most_columns}
      on.choose={workshop.choose_size(:columns(value))}
    />
    <SizeList
      label="Rows"
      size={workshop.drawn.height()}
      most={board.most_rows}
      on.choose={workshop.choose_size(:rows(value))}
    />
  </div>
}

view SizeList(label: Str, size: Int, most: Int, on.choose: Int) {
  // When a 1 was typed, if that was the last digit.
  var typed_one_at: F64? = none

  // A browser takes a second 1 to mean the next size that starts with 1, so that 11 could give 10.
  fn press(event: KeyEvent) {
    workshop.note_list_key(true)
    digit = keys.digit_for_list(event) else return
    if @typed_one_at.take() is some(time) and event.time_stamp - time <= typing_gap_ms {
      event.prevent_default()
      if 10 + digit <= most { on.choose(10 + digit) }
    } else if digit == 1 {
      @typed_one_at = event.time_stamp
    }
  }

  fn leave() {
    @typed_one_at = none
    workshop.end_resize()
  }

  <label on.pointerdown={focus.note_list_click()}>
    {label}
    <select
      value={size}
      on.change={on.choose(value)}
      on.keydown={press(event)}
      on.keyup={workshop.note_list_key(false)}
      on.blur={leave()}
    >
      for count in board.fewest_squares..=most { <option value={count}>"{count}"</option> }
    </select>
  </label>
}
