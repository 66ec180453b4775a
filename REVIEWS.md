# Reviews

## 2027-01-07, at 1213c6c

### Bug: sources with a weight of 0 can make `grow` take minutes
Input: a picture of 1,000 by 1,000 pixels gives one source for each pixel, weighted by its brightness. Its top half is black.

```stet
sources = List.filled_by(1_000_000, i => Source {
  place: :points([Cell { x: i % 1000 - 500, y: i / 1000 - 500 }]),
  weight: if i < 500_000 { 0 } else { 1 },
})
seeds = [Seed { cell: Cell { x: 0, y: 0 } }]
var growth = Growth.new(Setup { bounds: Bounds.square(1000), seeds, sources }), rng = random.new(1)
growth.grow(100_000, () => rng.next())
```

The right answer: `grow` takes about 0.6 s. It does with the weightless sources left out, and it did with this very setup at 601142b, before edges and fronts. Rule 11 of NOTES.md says that a setup with open edges and no front is as fast as it was then.

What it did: it took 104 s, for the same tally, the same 6,944,647 moves and the same checksum of the particles. The order of the list matters. With weights from 1 to 255, such a picture took 127 s with the black half first, and 0.6 s with the list reversed. At 500 by 500 that was 22 s against 0.3 s, and at 2,000 by 2,000 I stopped it after six minutes, against 0.9 s.

### For the owner to decide
README.md or NOTES.md names each of these gaps, but they could hurt a user. Each has one seed at (0, 0), random seed 1 and the defaults, unless it says otherwise.

1. **One click near a corner can end a ring's growth for good.** In bounds from (-400, -300) to (399, 299), `plant` accepts (397, 297). The whole ring is then outside, and `grow(3000)` attaches nothing. It spends 10 million blocked releases (0.4 s) and says only that it stalled. After planting at (380, 280), it attaches 64 and stalls. The ticket asks both for planting by a click and for rings that stay beyond the seed. Should `grow` say at once that it's out of room, as it does for a front?
2. **Drift in wide bounds is very slow, or stalls.** With a drift of 0.01, 5,000 particles take 0.02 s in `Bounds.square(2000)`, and 86 s in the largest bounds. With 0.3, the largest bounds stall after 5 particles. With a drift of 1, `Bounds.square(100_000)` takes 46 s.
3. **The faintest drift toward a wall takes away the wall's speed, and loses walkers.** With four walls around `Bounds.square(100_000)`, 10,000 particles take 0.09 s. With a drift of 0.000001 they take 16 s, and 383 walkers expire.
4. **An unknown kind panics in `release_at`,** while `plant` refuses it with a reason. An animation that takes both from a click has to check one of them itself.

### What else I tried, with no bug found
All of it was through a separate project that imports the package.
- Jumps against single steps, by last cell and parent, in 146 random scenes with 10,000 walkers each way. They had mixed edges, tanks down to one cell wide, bounds at the limit, strong drifts, barriers and planted seeds.
- The chance of leaving by the bottom and not the top, against its exact formula. The tanks were from 3 to 2^31 cells wide, between walls or seams, with and without drift, and up to 4 million walkers each.
- 400 random growths with open edges. Their tallies, times, dimensions and checksums are the same as before edges, and before planting.
- Shapes with a known dimension, built by hand: Vicsek's fractal reads 1.463 (it's 1.465), and a needle of 2 million cells reads 1. Classic frost has the mean and spread that README.md gives.
- Planting every cell of a million twice under a crowd, filling 3 by 3 tanks, a million seeds (in a line, or all the same), crowds of up to 5 million, and 1,000 kinds. Those kinds take `Growth.new` 14 s in the largest bounds.
- Both examples in README.md, and the demo's scenes with odd arguments.

## 2027-01-07, a second review, at f1b2416
I found no new bug. The code hasn't changed since the review above, so its bug and its four questions are still open.

### For the owner to decide
These go on from the list above. Each follows from what README.md or NOTES.md says, but could hurt a user. "The sill" is the setup of README.md's second example. The random seed is 1 for a single growth.

5. **A hollow obstacle makes `grow` a hundred times slower, or stalls a small crowd.** Add barriers to the sill, in the outline of the rectangle from (350, 200) to (450, 350). The front releases inside it, and each walker that's trapped there uses its whole lifetime.
   - `grow(15_000)` takes 90 s and 1,255 million moves, with 1,250 expired. With the rectangle filled in, it takes 0.9 s and 6 million. With a `lifetime` of 10,000, it takes 1.2 s.
   - With a `crowd` of 12, it fails with `Stalled` at 3,762 particles, and with 20 at 3,578, though most of the front is free. The trapped walkers come to fill the crowd, and more than 10 default lifetimes outlast the default patience.
   - A ring does the same. With one seed at (0, 0) in `Bounds.square(2000)`, and an outline from (50, -50) to (150, 50), 10,000 particles take 57 s, and a crowd of 20 stalls at 858.

   This comes nearest to a bug. I didn't count it as one, since the rules for a lifetime and the patience call for it. But an outline is what `frost.line` draws, README.md only says to raise the patience for a large crowd, and setup.stet says that the lifetime is there so that a trapped walker "can't hold up the growth". Should the defaults change, or README.md say to fill obstacles in?
6. **So does a kind that's waiting for its seed, between walls.** Take two kinds that each stick only to their own, a `:ring(5)` for each, and just a seed of kind 0 at (0, 0), as if the other were to be planted later. In `Bounds.square(400)`, `grow(3000)` takes 1.5 s with open edges. With four walls, it runs for 191 s and stalls at 2,338 particles, and with a crowd of 20 it stalls at 10. Even with seeds for both it's slow: with each half of the sill's seeds of one kind, and a front for each, filling the pane takes 51 s, where one kind takes under a second.
7. **In a large crowd, the odds depend on where the scene is on the grid.** Put seeds at (x - 60, 0) and (x + 60, 0), one release point at (x, 0), and bounds that reach 300 from it. Grow 100 particles with a crowd of 10,000, for random seeds 0 to 39. The left seed should get half, and gets 52% without long jumps. With them it gets 63% if x is 0, 35% if x is 40, and 5% if x is 100. With a crowd of 1,000 the worst was 41%, and with 100 I saw no bias. It's also slight once thousands have grown. README.md says that jumps change who arrives first, but not that they can favor a side.
8. **The evenly spaced landings of a long jump can show.** With seeds from (-5000, 0) to (5000, 0) in `Bounds.square(100_000)`, release 10,000 separate walkers at (0, -1025). Of those that attach, 51% do so in a column that's a multiple of 4, where single steps would give a quarter. From (0, -4097) it's 55%. From (0, -1000), (0, -1030) and (0, -4100) it's even, so this takes a start just beyond a power of 2.
9. **The default source doesn't suit seams or surfaces, and `grow` says only that it stalled.** This is question 1 without planting. In a wrapped tank from (0, 0) to (399, 399), a seed at (200, 200) grows 5,000 particles, while one at (20, 20) stalls at 964 and one at (0, 0) at 6. Seeds all around the border of `Bounds.square(200)` grow nothing. Nor does the sill, if its front has a gap of 0.

### What else I tried, with no bug found
All but the demo was through separate projects that import the package.
- `grow` against a loop of `release` and `advance`, in 37,862 random scenes of 8 calls each. They mixed edges, kinds, crowds, planting, patiences and lifetimes from 0, the largest gaps and weights, and bounds at the limit. The particles, tallies, times, rolls used and failures all agreed, each walker started where a source of its kind allows, and nothing panicked.
- Where a first move lands, against an exact step-by-step calculation, for ten drifts from (-0.2, -0.2) up to (0, 0.9999999), with 4 million walkers each.
- The same three growths in an optimized build, a `--dev` build, JavaScript and WebAssembly. Their tallies, times, checksums and dimensions are identical.
- The other gaps that README.md and NOTES.md name. Tanks 100 or 800 cells wide and up to 2^30 long grew 10,000 or more particles in under a second. A chance of 0.0001 takes 20 s for 10,000. Frost from a channel reads up to 1.98, and from a crowd of 1,000 it reads 1.97.
- Size: a million particles (14 s on a busy machine), 250,000 seeds on lattices, and a million scattered barriers. Those barriers take 89 MB in `Bounds.square(2000)`, but 2.1 GB and 18 s of `Growth.new` in the largest bounds.
- The demo's five pictures parse as XML, and draw each particle once, beside its parent and inside the view.
