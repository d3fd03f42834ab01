// The measured parts, and the rule for which of them fit together.

// Nothing on an optics bench is a metre across, so a larger number is a slip of the keyboard.
pub const max_microns = 1_000_000

pub type Microns = Int where 0 <= it <= max_microns

// The size of a part. A spacer is known by its thickness alone.
pub type Measure = Int where 1 <= it <= max_microns

// The most spacers that one set may have, of all thicknesses together.
pub type SpacerLimit = Int where 0 <= it <= 99

pub data Lens { id: Text, diameter: Measure, thickness: Measure }

// `seat` is the distance from the barrel's mounting face to where the spacers rest.
pub data Barrel { id: Text, bore: Measure, seat: Measure }

// Both ends are allowed.
pub data Range { min: Microns, max: Microns } where min <= max

pub data Limits { clearance: Range, length: Range, max_spacers: SpacerLimit? = none }

// The parts for one assembly. The screen calls this a set.
pub data Kit { lens: Lens, barrel: Barrel, spacers: List<Measure> }

// The total thickness of spacers that a lens and a barrel need. It's empty if `most` is negative,
// when they're too long already.
pub data Gap { least: Int, most: Int }

pub fn Kit.clearance(self) -> Int { @barrel.bore - @lens.diameter }

pub fn Kit.length(self) -> Int { @barrel.seat + @spacers.sum() + @lens.thickness }

// The rule in the brief's terms, for claims. It shares nothing with the code that it judges.
pub spec fn meets_limits(limits: Limits, lens: Lens, barrel: Barrel, spacers: [Measure]) -> Bool {
  limits.clearance.min <= barrel.bore - lens.diameter <= limits.clearance.max
    and limits.length.min <= barrel.seat + spacers.sum() + lens.thickness <= limits.length.max
    and if limits.max_spacers is some(most) { spacers.size <= most }
}

// Returns none if the clearance is wrong, which no spacer can mend.
pub fn Limits.gap(self, lens: Lens, barrel: Barrel) -> Gap? {
  if not (@clearance.min <= barrel.bore - lens.diameter <= @clearance.max) { return none }
  bare_length = barrel.seat + lens.thickness
  Gap { least: max(@length.min - bare_length, 0), most: @length.max - bare_length }
}

pub fn Limits.allow(self, lens: Lens, barrel: Barrel, spacers: [Measure]) -> Bool {
  claim result == meets_limits(self, lens, barrel, spacers)

  // Whatever the limits are, a lens is never forced into a barrel that's narrower than itself.
  claim if result { lens.diameter <= barrel.bore }

  if @max_spacers is some(most) and spacers.size > most { return false }
  gap = @gap(lens, barrel) else return false
  gap.least <= spacers.sum() <= gap.most
}
