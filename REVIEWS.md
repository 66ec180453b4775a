# Reviews

## 2027-01-07, at 1213c6c

### Bug: sources with a weight of 0 can make `grow` take minutes
Input: a picture of 1,000 by 1,000 pixels gives one source for each pixel, weighted by its brightness. Its top half is black.

```stet
sources = List.filled_by(1_000_000, i => Source {
  place: :points([Cell { x: i % 1000 - 500, y: i / 1000 - 500 }]),
  weight: if i < 500_000 { 0 } else { 1 },
})
seeds = [Seed { cell: Cell { x: 0, y: 0 } }]
var growth = Growth.new(Setup { bounds: Bounds.square(1000), seeds, sources }), rng = random.new(1)
growth.grow(100_000, () => rng.next())
```

The right answer: `grow` takes about 0.6 s. It does with the weightless sources left out, and it did with this very setup at 601142b, before edges and fronts. Rule 11 of NOTES.md says that a setup with open edges and no front is as fast as it was then.

What it did: it took 104 s, for the same tally, the same 6,944,647 moves and the same checksum of the particles. The order of the list matters. With weights from 1 to 255, such a picture took 127 s with the black half first, and 0.6 s with the list reversed. At 500 by 500 that was 22 s against 0.3 s, and at 2,000 by 2,000 I stopped it after six minutes, against 0.9 s.

### For the owner to decide
README.md or NOTES.md names each of these gaps, but they could hurt a user. Each has one seed at (0, 0), random seed 1 and the defaults, unless it says otherwise.

1. **One click near a corner can end a ring's growth for good.** In bounds from (-400, -300) to (399, 299), `plant` accepts (397, 297). The whole ring is then outside, and `grow(3000)` attaches nothing. It spends 10 million blocked releases (0.4 s) and says only that it stalled. After planting at (380, 280), it attaches 64 and stalls. The ticket asks both for planting by a click and for rings that stay beyond the seed. Should `grow` say at once that it's out of room, as it does for a front?
2. **Drift in wide bounds is very slow, or stalls.** With a drift of 0.01, 5,000 particles take 0.02 s in `Bounds.square(2000)`, and 86 s in the largest bounds. With 0.3, the largest bounds stall after 5 particles. With a drift of 1, `Bounds.square(100_000)` takes 46 s.
3. **The faintest drift toward a wall takes away the wall's speed, and loses walkers.** With four walls around `Bounds.square(100_000)`, 10,000 particles take 0.09 s. With a drift of 0.000001 they take 16 s, and 383 walkers expire.
4. **An unknown kind panics in `release_at`,** while `plant` refuses it with a reason. An animation that takes both from a click has to check one of them itself.

### What else I tried, with no bug found
All of it was through a separate project that imports the package.
- Jumps against single steps, by last cell and parent, in 146 random scenes with 10,000 walkers each way. They had mixed edges, tanks down to one cell wide, bounds at the limit, strong drifts, barriers and planted seeds.
- The chance of leaving by the bottom and not the top, against its exact formula. The tanks were from 3 to 2^31 cells wide, between walls or seams, with and without drift, and up to 4 million walkers each.
- 400 random growths with open edges. Their tallies, times, dimensions and checksums are the same as before edges, and before planting.
- Shapes with a known dimension, built by hand: Vicsek's fractal reads 1.463 (it's 1.465), and a needle of 2 million cells reads 1. Classic frost has the mean and spread that README.md gives.
- Planting every cell of a million twice under a crowd, filling 3 by 3 tanks, a million seeds (in a line, or all the same), crowds of up to 5 million, and 1,000 kinds. Those kinds take `Growth.new` 14 s in the largest bounds.
- Both examples in README.md, and the demo's scenes with odd arguments.
