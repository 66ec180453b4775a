// Draws a cluster's family tree as SVG.

import frost { Cell, Cluster }
import markup

const margin = 12

// Each particle is a line to its parent. It's thicker for a larger branch, and paler for a later
// arrival. `hue` is the first kind's, in degrees. Trees are drawn unrolled, since a line to a
// parent across a seam would otherwise cross the whole picture.
pub fn svg(cluster: Cluster, barriers: [Cell], hue: Int) -> Text {
  particles = cluster.particles
  sizes = cluster.branch_sizes()
  positions = cluster.unrolled()

  // Lines that look alike share a path, which keeps the file small.
  var paths = Map<(Int, Int, Int), Text>()
  for id, particle in particles {
    from = positions[id]
    to = positions[particle.parent else id]
    look = (particle.kind, 16 * id / particles.size, sizes[id].bit_width())
    paths.get_or_insert(look, "").add("M{from.x} {from.y}L{to.x} {to.y}")
  }

  var shapes = List<Html>()
  for (kind, age, heft), path in paths {
    color = "hsl({hue + 150 * kind + 2 * age} 85% {42 + 3 * age}%)"
    width = (0.8 + F64(heft * heft) / 80.0).to_fixed(2)
    shapes.push("<path d='{path}' stroke='{color}' stroke-width='{width}'/>")
  }

  barrier_dots = barriers.map(cell => "M{cell.x} {cell.y}h0").join("")
  (left, width) = extent(positions.map(position => position.x))
  (top, height) = extent(positions.map(position => position.y))
  picture: Html = """
    <svg xmlns="http://www.w3.org/2000/svg" viewBox="{left} {top} {width} {height}" stroke-linecap="round">
    <rect x="{left}" y="{top}" width="{width}" height="{height}" fill="#0a0f1e"/>
    <path d="{barrier_dots}" stroke="#778" stroke-width="2"/>
    {shapes}
    </svg>
    """
  picture.xml()
}

// Where the picture starts along one axis, and how long it is.
fn extent(values: [Int]) -> (Int, Int) {
  low = values.min() else panic("a cluster has a seed")
  high = values.max() else panic("a cluster has a seed")
  (low - margin, high - low + 2 * margin)
}
