// Grows feathery clusters, like frost or coral, from random walkers that stick on contact.

pub module

import ./cluster
import ./grid

pub type Cell = grid.Cell
pub type Bounds = grid.Bounds

pub type Cluster = cluster.Cluster
pub type Particle = cluster.Particle

// The cells of a straight line, including both ends, for a row of seeds, barriers or release
// points. A walker can't cross a barrier that is made of them, even a slanted one.
pub fn line(from: Cell, to: Cell) -> List<Cell> { grid.line(from, to) }
