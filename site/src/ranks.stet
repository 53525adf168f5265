// Remembers where a layer belongs, whatever comes and goes while it's removed. Each layer and each
// loop has a serial, and a newer one's is higher.

pub type Rank { serial: Int, loop_serial: Int }

// `serials` has one for each layer that's in the loop.
pub type Ranks { pub readonly serials: List<Int> = [], loop_serial: Int = 0, last_serial: Int = 0 }

pub fn Ranks.new() -> Ranks { Ranks {} }

pub fn Ranks.for_new_loop(self) -> Ranks {
  Ranks { loop_serial: @last_serial + 1, last_serial: @last_serial + 1 }
}

pub fn Ranks.add(edit self) {
  @last_serial += 1
  @serials.push(@last_serial)
}

pub fn Ranks.at(self, index: Size) -> Rank {
  Rank { serial: @serials[index], loop_serial: @loop_serial }
}

pub fn Ranks.remove(edit self, index: Size) { @serials.remove(index) }

pub fn Ranks.has_loop_of(self, rank: Rank) -> Bool { rank.loop_serial == @loop_serial }

// Gives the layer's index. If it's from another loop, that takes the place of this empty one.
pub fn Ranks.put_back(edit self, rank: Rank) -> Size {
  proved require @has_loop_of(rank) or @serials.is_empty()

  @loop_serial = rank.loop_serial
  index = @serials.count(serial => serial < rank.serial)
  @serials.insert(index, rank.serial)
  index
}
