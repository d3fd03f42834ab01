// The parts that are free to use, and the limits that they have to meet.
import ./parts { Barrel, Gap, Lens, Limits, Measure }
import ./stock { Stock }

pub type Part = lens(id: Text) | barrel(id: Text) | spacer(thickness: Measure)

pub data Tray { limits: Limits, lenses: List<Lens>, barrels: List<Barrel>, spacers: Stock }

// What the spacers have to fill between the lens and the barrel at these positions.
pub fn Tray.gap(self, lens: Size, barrel: Size) -> Gap? {
  @limits.gap(@lenses[lens], @barrels[barrel])
}

// Spacers of one thickness are listed once.
pub fn Tray.parts(self) -> List<Part> {
  thicknesses = @spacers.counts.keys().filter(thickness => @spacers.count(thickness) > 0).sorted()
  thicknesses.map(thickness => Part.spacer(thickness))
    + @barrels.map(barrel => Part.barrel(barrel.id))
    + @lenses.map(lens => Part.lens(lens.id))
}

// An id names one lens or one barrel, so only spacers can count for more than 1.
pub spec fn Tray.count(self, part: Part) -> Int {
  match part {
    :lens(id) => Int(@lenses.any(lens => lens.id == id))
    :barrel(id) => Int(@barrels.any(barrel => barrel.id == id))
    :spacer(thickness) => @spacers.count(thickness)
  }
}

pub spec fn Tray.is_part_of(self, whole: Tray) -> Bool {
  @limits == whole.limits
    and (every lens in @lenses { whole.lenses.has(lens) })
    and every barrel in @barrels { whole.barrels.has(barrel) }
}

// Returns false if the part isn't there.
pub fn Tray.remove(edit self, part: Part) -> Bool {
  claim result == ((old self).count(part) > 0)
  claim @is_part_of(old self)
  claim every other: Part {
    @count(other) == (old self).count(other) - Int(result and other == part)
  }

  match part {
    :lens(id) => {
      was_there = @lenses.any(lens => lens.id == id)
      @lenses.retain(lens => lens.id != id)
      was_there
    }
    :barrel(id) => {
      was_there = @barrels.any(barrel => barrel.id == id)
      @barrels.retain(barrel => barrel.id != id)
      was_there
    }
    :spacer(thickness) => @spacers.draw([thickness])
  }
}
