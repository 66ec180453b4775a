// The counts of what has become of the particles that were released.

part of growth

// Seeds aren't counted.
pub data Tally { released: Int, attached: Int, lost: Int, walking: Int }

// How many particles were lost, by cause.
pub data Losses { escaped: Int = 0, blocked: Int = 0, buried: Int = 0, expired: Int = 0 }

pub fn Growth.tally(self) -> Tally {
  claim result.released == result.attached + result.lost + result.walking
  claim result.attached == @world.cluster.particles.count(particle => particle.parent is not none)
  claim result.lost == @losses.escaped + @losses.blocked + @losses.buried + @losses.expired
  claim result.released == @released and result.walking == @walkers.size

  Tally {
    released: @released,
    attached: @world.cluster.particles.size - @seed_count,
    lost: @losses.total(),
    walking: @walkers.size,
  }
}

pub spec fn Losses.of(self, cause: Loss) -> Int {
  match cause {
    :escaped => @escaped
    :blocked => @blocked
    :buried => @buried
    :expired => @expired
  }
}

fn Losses.total(self) -> Int { @escaped + @blocked + @buried + @expired }

fn Losses.count(edit self, loss: Loss) {
  match loss {
    :escaped => @escaped += 1
    :blocked => @blocked += 1
    :buried => @buried += 1
    :expired => @expired += 1
  }
}
