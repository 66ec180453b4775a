// Grows feathery clusters, like frost or coral, from random walkers that stick on contact.

pub module

import ./area
import ./cluster
import ./grid
import ./growth
import ./setup
import ./world

pub type Cell = grid.Cell
pub type Bounds = grid.Bounds
pub type Side = grid.Side
pub type Edge = area.Edge
pub type Edges = area.Edges

pub type Setup = setup.Setup
pub type Seed = setup.Seed
pub type Source = setup.Source
pub type Place = setup.Place
pub type Kind = setup.Kind
pub type Drift = setup.Drift
pub type SetupError = setup.SetupError

pub type Growth = growth.Growth
pub type Walker = growth.Walker
pub type Move = growth.Move
pub type Outcome = world.Outcome
pub type Loss = world.Loss
pub type Losses = growth.Losses
pub type Tally = growth.Tally
pub type Stalled = growth.Stalled
pub type OutOfRoom = growth.OutOfRoom
pub type PlantError = growth.PlantError

pub type Cluster = cluster.Cluster
pub type Particle = cluster.Particle

// The cells of a straight line, including both ends, for a row of seeds, barriers or release
// points. A walker can't cross a barrier that is made of them, even a slanted one.
pub fn line(from: Cell, to: Cell) -> List<Cell> { grid.line(from, to) }
