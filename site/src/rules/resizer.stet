// A resize of the draft, from first to last.
//
// It begins with the first size that's chosen in Columns or Rows. Each size is shown in place of
// the last, by resizing the draft as it was at the beginning. One that's picked from the open list
// is saved at once. One that's reached by keys may only be passed through, so it's saved at the
// end, and until then no other tab sees it. The end comes when the player leaves the list, moves
// the cursor or changes the draft in another way.
import ./board { Board, Columns, Rows }
import ./draft { Draft }
import ./grid { Spot }

pub type Extent = columns(Columns) | rows(Rows)

fn Extent.size_from(self, drawn: Board) -> (Columns, Rows) {
  match self {
    :columns(width) => (width, drawn.height())
    :rows(height) => (drawn.width(), height)
  }
}

// `extent` is the size that's showing.
type Resize { before: Draft, extent: Extent, is_saved: Bool }

pub type Resizer { under_way: Resize? = none, is_key_down: Bool = false }

pub fn Resizer.new() -> Resizer { Resizer {} }

// A list reports a size in the same way however it was chosen, so only a held key tells them apart.
pub fn Resizer.note_key(edit self, is_down: Bool) { @is_key_down = is_down }

// The draft that the next size starts from.
spec fn Resizer.unresized(self, shown: Draft) -> Draft { @under_way?.before else shown }

// Shows this size, and returns whether the draft is to be saved now.
pub fn Resizer.choose(edit self, edit draft: Draft, extent: Extent) -> Bool {
  spec first = (old self).unresized(old draft)
  spec width = extent.size_from((old draft).board).0
  spec height = extent.size_from((old draft).board).1
  claim draft.board == first.board.resized(width, height) and identical(@unresized(draft), first)

  // Whatever sizes came before, no square inside this one is lost.
  claim every spot: Spot {
    if spot.x < width and spot.y < height and first.board.at(spot) is some(piece) {
      draft.board.at(spot) == piece
    }
  }

  // The size that it began with is no change at all, and any other takes away the link.
  claim if width == first.board.width() and height == first.board.height() {
    identical(draft, first)
  } else {
    draft.route is none and not draft.has_run()
  }

  size = extent.size_from(draft.board)
  if @under_way.take() is some(resize) { draft = resize.before }
  is_saved = not @is_key_down
  @under_way = Resize { before: draft, extent, is_saved }
  draft.change(draft.board.resized(size.0, size.1))
  is_saved
}

// Takes up what another tab has drawn. If that tab never saw the size that's showing, its drawing
// is shown at that size. If it did, it has drawn on the resized draft, which ends the resize.
pub fn Resizer.follow(edit self, edit draft: Draft, latest: Board) {
  if edit @under_way is some(resize) and not resize.is_saved {
    resize.before.change(latest)
    (width, height) = resize.extent.size_from(latest)
    draft = copy resize.before
    draft.change(latest.resized(width, height))
  } else if latest != draft.board {
    @under_way = none
    draft.change(latest)
  }
}

// The size that's showing stays. Returns whether the draft has yet to be saved with it.
pub fn Resizer.end(edit self) -> Bool {
  @is_key_down = false
  @under_way.take()?.is_saved == false
}
