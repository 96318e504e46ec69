// Measures a thin shape along its length, whichever way that runs.

import ./bitmap { Bitmap, Pixel, Rect }

// `places` has the columns that have ink, or the rows if the shape is tall.
pub data Strip { shape: read Bitmap, is_tall: Bool, places: List<Int> }

pub fn Strip.of(shape: Bitmap) -> Strip {
  claim result.shape == shape

  (columns, rows) = (shape.inked_columns(), shape.inked_rows())
  is_tall = rows.size > columns.size
  Strip { shape, is_tall, places: if is_tall { rows } else { columns } }
}

// The places `start..end` along a strip.
pub data Stretch { start: Int, end: Int }

pub fn Stretch.length(self) -> Int { @end - @start }

// Splits the places wherever there's a gap between them.
pub fn Strip.stretches(self) -> List<Stretch> {
  var stretches = List<Stretch>()
  for place in @places {
    if stretches.last() is some(last) and last.end == place {
      stretches[stretches.size - 1].end += 1
    } else {
      stretches.push(Stretch { start: place, end: place + 1 })
    }
  }

  stretches
}

// Returns the shape with only the ink that's in one stretch.
pub fn Strip.only(self, kept: Stretch) -> Bitmap {
  claim every pixel: Pixel {
    if result.has(pixel) { @shape.has(pixel) }
  }

  var rest = copy @shape
  (width, height) = (Int(rest.width), Int(rest.height))
  if @is_tall {
    rest.clear(Rect { x: 0, y: 0, width, height: kept.start })
    rest.clear(Rect { x: 0, y: kept.end, width, height: height - kept.end })
  } else {
    rest.clear(Rect { x: 0, y: 0, width: kept.start, height })
    rest.clear(Rect { x: kept.end, y: 0, width: width - kept.end, height })
  }

  rest
}

fn Strip.pixel(self, along: Int, across: Int) -> (Int, Int) {
  if @is_tall { (across, along) } else { (along, across) }
}

fn Strip.has(self, along: Int, across: Int) -> Bool {
  (x, y) = @pixel(along, across)
  @shape.get(x, y)
}

internal spec fn Strip.is_run(self, along: Int, start: Int, end: Int) -> Bool {
  opaque
  0 <= start < end and every across in start..end { @is_ink(along, across) }
}

spec fn Strip.is_ink(self, along: Int, across: Int) -> Bool {
  if @is_tall {
    @shape.has(Pixel { x: across, y: along })
  } else {
    @shape.has(Pixel { x: along, y: across })
  }
}

pub fn Strip.middle_of(self, along: Int, start: Int, end: Int, has_lines: Bool) -> (Int, Int) {
  claim if @is_run(along, start, end) { @shape.has(Pixel { x: result.0, y: result.1 }) }

  // The line at a layer's base is drawn just outside it.
  across = (start + end - Int(has_lines)) / 2
  @pixel(along, across)
}

// Returns where the first run of ink across one of the places starts and ends.
pub fn Strip.first_run_at(self, along: Int) -> (Int, Int) {
  claim @is_run(along, result.0, result.1)

  breadth = if @is_tall { @shape.width } else { @shape.height }
  var start = 0
  while not @has(along, start) {
    decreases breadth - start

    start += 1
    if start >= breadth { panic("each of the places has ink") }
  }

  var end = start
  while @has(along, end) {
    decreases breadth - end

    end += 1
  }

  (start, end)
}
