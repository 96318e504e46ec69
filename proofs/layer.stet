// The steps by which a layer's pattern is shown to have whole symbols that are apart.

part of layer

spec fn are_stamps_of(stamps: [Stamps], mix: [Portion], gap: Int) -> Bool {
  stamps.size == mix.size and every at in 0..mix.size {
    stamps[at].symbol == mix[at].symbol and stamps[at].gap == gap
  }
}

// What's true of the marks that have been placed so far, counted from the window's corner.
spec fn is_laid_out(
  marks: [List<Mark>],
  mix: [Portion],
  masks: Masks,
  room: Bitmap,
  gap: Int,
) -> Bool {
  opaque

  claim if result { masks.are_sound() and marks.size == mix.size }

  masks.are_sound()
    and marks.size == mix.size
    and are_apart(marks, mix, gap)
    and (every pixel: Pixel {
      if masks.free.has(pixel) or masks.ink.has(pixel) { room.has(pixel) }
    })
    and every portion, list in marks {
      every mark in list {
        stands(mark.figure(mix[portion].symbol), masks.ink, room, gap)
      }
    }
}

spec fn stands(figure: Figure, ink: Bitmap, room: Bitmap, gap: Int) -> Bool {
  opaque
  figure.is_clear_in(ink, gap) and figure.is_within(room, gap)
}

proof fn nothing_laid_out(
  marks: [List<Mark>],
  mix: [Portion],
  masks: Masks,
  room: Bitmap,
  gap: Int,
) {
  require marks.size == mix.size, every list in marks { list.size == 0 }
  require masks.are_sound(), masks.free == room, every pixel: Pixel { not masks.ink.has(pixel) }
  claim is_laid_out(marks, mix, masks, room, gap)
}

proof fn earlier_mark_stands(
  figure: Figure,
  before: Masks,
  placed: [Mark],
  symbol: Symbol,
  after: Masks,
  room: Bitmap,
  gap: Int,
) {
  require gap >= 0,
    before.are_sound(),
    stands(figure, before.ink, room, gap),
    after.added(placed, symbol, gap, before)
  claim stands(figure, after.ink, room, gap)
  claim every mark in placed {
    figure.is_apart_from(mark.figure(symbol), gap)
      and mark.figure(symbol).is_apart_from(figure, gap)
  }

  prove every mark in placed {
    figure.is_apart_from(mark.figure(symbol), gap)
      and mark.figure(symbol).is_apart_from(figure, gap)
  } by {
    drawn_is_apart_from_free(figure, mark.figure(symbol), before, gap)
  }
}

proof fn new_mark_stands(
  at: Int,
  before: Masks,
  placed: [Mark],
  symbol: Symbol,
  after: Masks,
  room: Bitmap,
  gap: Int,
) {
  require gap >= 0,
    0 <= at < placed.size,
    before.are_sound(),
    after.added(placed, symbol, gap, before)
  require every pixel: Pixel {
    if before.free.has(pixel) { room.has(pixel) }
  }

  claim stands(placed[at].figure(symbol), after.ink, room, gap)

  figure = placed[at].figure(symbol)
  prove every other in 0..placed.size {
    every pixel: Pixel {
      other == at or not (figure.reaches(pixel, gap) and placed[other].figure(symbol).has(pixel))
    }
  } by {
    unfold figure.is_apart_from(placed[other].figure(symbol), gap)
  }
}

proof fn more_laid_out(
  marks: [List<Mark>],
  mix: [Portion],
  before: Masks,
  at: Int,
  placed: List<Mark>,
  after: Masks,
  room: Bitmap,
  gap: Int,
) {
  require gap >= 0, 0 <= at < mix.size, is_laid_out(marks, mix, before, room, gap)
  require after.added(placed, mix[at].symbol, gap, before)
  claim is_laid_out(marks.with_item_at(at, placed), mix, after, room, gap)

  symbol = mix[at].symbol
  prove every portion, list in marks {
    every mark in list {
      figure = mark.figure(mix[portion].symbol)
      stands(figure, after.ink, room, gap) and every other in placed {
        figure.is_apart_from(other.figure(symbol), gap)
          and other.figure(symbol).is_apart_from(figure, gap)
      }
    }
  } by {
    earlier_mark_stands(mark.figure(mix[portion].symbol), before, placed, symbol, after, room, gap)
  }

  prove every new in 0..placed.size {
    stands(placed[new].figure(symbol), after.ink, room, gap)
  } by {
    new_mark_stands(new, before, placed, symbol, after, room, gap)
  }
}

spec fn are_moved(shown: [List<Mark>], marks: [List<Mark>], window: Rect) -> Bool {
  shown.size == marks.size and every portion, list in marks {
    shown[portion].size == list.size and every at, mark in list {
      other = shown[portion][at]
      other.pose == mark.pose and other.x == mark.x + window.x and other.y == mark.y + window.y
    }
  }
}

proof fn laid_out_when_moved(
  marks: [List<Mark>],
  shown: [List<Mark>],
  mix: [Portion],
  masks: Masks,
  room: Bitmap,
  window: Rect,
  gap: Int,
) {
  require is_laid_out(marks, mix, masks, room, gap), are_moved(shown, marks, window)
  claim are_apart(shown, mix, gap)
  claim every pixel: Pixel {
    if masks.ink.has(pixel) { room.has(pixel) }
  }

  claim every portion, list in shown {
    every mark in list {
      figure = mark.figure(mix[portion].symbol).from(window.x, window.y)
      figure.is_clear_in(masks.ink, gap) and figure.is_within(room, gap)
    }
  }

  prove every portion, list in shown {
    every at, mark in list {
      every other_portion, other_list in shown {
        every other_at, other in other_list {
          if portion != other_portion or at != other_at {
            mark.figure(mix[portion].symbol)
              .is_apart_from(other.figure(mix[other_portion].symbol), gap)
          }
        }
      }
    }
  } by {
    apart_when_moved(
      mark.figure(mix[portion].symbol),
      other.figure(mix[other_portion].symbol),
      window.x,
      window.y,
      gap,
    )
  }
}
