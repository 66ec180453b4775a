import ./area { Edge, Edges }

fn paired(sides: Edge, ends: Edge) -> Edges {
  Edges { left: sides, top: ends, right: sides, bottom: ends }
}

// Whether these rows make a rectangle that's wide enough to wrap, and small enough to letter.
fn is_picture(text: Str) -> Bool {
  rows = text.split('/').list()
  3 <= rows.size <= 7 and rows.all(row => 3 <= row.size <= 7 and row.size == rows[0].size)
}

// Redraws a picture with # for barriers. Each closed chamber gets a letter, and the others get
// dots.
fn lettered(picture: Str, edges: Edges) -> Text {
  require is_picture(picture)

  rows = picture.split('/').list()
  bounds = Bounds { left: 0, top: 0, right: rows[0].size - 1, bottom: rows.size - 1 }
  cells =
    List.filled_by(rows.size * rows[0].size, i => Cell { x: i % rows[0].size, y: i / rows[0].size })
  barriers = cells.filter(cell => rows[cell.y][cell.x] == '#')
  chambers = Chambers.new(Area.new(bounds, edges), barriers.reversed())
  var seen = List<Size>(), text = ""
  for cell in cells {
    if cell.x == 0 and cell.y > 0 { text.add("/") }
    if chambers.closed_at(cell) is some(chamber) {
      seen.push_unique(chamber)
      text.add("{Char('a' + u8(seen.find(chamber) else panic("it was just added")))}")
    } else {
      text.add(if barriers.has(cell) { "#" } else { "." })
    }
  }

  text
}

test lettered {
  ".../.../...", Edges {}                                         => ".../.../..."
  ".../.../...", paired(:wall, :wrapped)                          => "aaa/aaa/aaa"
  ".#./#.#/.#.", Edges {}                                         => ".#./#a#/.#."
  ".#./#.#/.#.", paired(:wall, :wall)                             => "a#b/#c#/d#e"
  ".#./#.#/.#.", paired(:wrapped, :wall)                          => "a#a/#b#/c#c"
  ".#./#.#/.#.", paired(:wall, :wrapped)                          => "a#b/#c#/a#b"
  ".../###/.../...", Edges { ..paired(:wall, :wall), top: :open } => ".../###/aaa/aaa"
  ".#.#./.#.#./...#.", paired(:wall, :wall)                       => "a#a#b/a#a#b/aaa#b"
  "..###/#..##/##..#/#.#..", paired(:wall, :wall)                 => "aa###/#aa##/##aa#/#b#aa"
}

test "a cell outside the bounds is in no chamber, even beyond a seam" {
  chambers = Chambers.new(Area.new(Bounds.square(1), paired(:wrapped, :wrapped)), [])
  far = each(2, -2, Int.max_value(), Int.min_value())
  expect chambers.closed_at(each(Cell { x: far, y: 0 }, Cell { x: 0, y: far })) is none
}
