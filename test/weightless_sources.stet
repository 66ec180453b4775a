// Grows from one source for each pixel of a picture whose top half is black, in about the time that
// it takes without that half.

import frost { Cell, Source }
import ./timing { is_slowed, time_to_grow }

fn checked_time(pixels: [Source]) -> Duration {
  (time, growth) = time_to_grow(pixels, 100_000)
  if growth.tally().released != 140_522 or growth.time != 6_944_647 { panic("the growth is off") }
  time
}

fn main() {
  pixels = List.filled_by(1_000_000, i => Source {
    place: :points([Cell { x: i % 1000 - 500, y: i / 1000 - 500 }]),
    weight: if i < 500_000 { 0 } else { 1 },
  })

  (half, whole) = (checked_time(pixels[500_000..]), checked_time(pixels))
  Console.print("{whole} with the black half, and {half} without")
  if is_slowed(whole, half) { panic("the black half slowed the growth") }
}
