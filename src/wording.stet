// How parts, measurements and warnings are put into words.
import ./app { Forecast }
import ./notice { ChangedRow }
import ./offers { Offer }
import ./parts { Kit, Limits, Measure, Range }
import ./stock { Stock }
import ./tray { Part, Tray }

pub fn microns(amount: Int) -> Text { "{amount.with_commas()} µm" }

pub fn sheet_number(number: Int) -> Text { number.zero_pad(4) }

pub fn part_name(part: Part) -> Text {
  match part {
    :lens(id) => "lens {id}"
    :barrel(id) => "barrel {id}"
    :spacer(thickness) => "a spacer of {microns(thickness)}"
  }
}

// How a set meets its limits, for the screen and for its sheet.
pub fn fit_lines(kit: Kit, limits: Limits) -> List<Text> {
  var lines: List<Text> = [
    "Clearance  {within(kit.clearance(), limits.clearance)}",
    "Length     {within(kit.length(), limits.length)}",
  ]

  if spacer_line(kit, limits) is some(line) { lines.push(line) }
  lines
}

fn within(amount: Int, range: Range) -> Text {
  "{microns(amount)} (limits {range.min.with_commas()} to {range.max.with_commas()})"
}

// The line that goes under a set's length, if there's a limit on spacers.
fn spacer_line(kit: Kit, limits: Limits) -> Text? {
  claim (result is none) == (limits.max_spacers is none)

  limits.max_spacers.map(most => "Spacers    {kit.spacers.size} (limit {most})")
}

pub fn no_barrel(limits: Limits) -> Text {
  limit = if limits.max_spacers is some(most) { " and a limit of {most}" } else { "" }
  "No barrel fits this lens with the spacers in stock{limit}."
}

// An entry for each thickness, thinnest first. Empty drawers are listed too.
pub fn drawers(spacers: Stock) -> List<Text> {
  spacers.counts.keys()
    .sorted()
    .map(thickness => "{spacers.count(thickness).with_commas()} of {microns(thickness)}")
}

// Has as many whole entries as fit in `columns`, and says how many are left out.
pub fn stock_line(spacers: Stock, columns: Size) -> Text {
  entries = drawers(spacers)
  if entries.is_empty() { return "Spacers in stock: none" }

  var line = "Spacers in stock: {entries.size.with_commas()} not shown"
  for shown in 1..=entries.size {
    start = "Spacers in stock: {entries[..shown].join(", ")}"
    if start.char_count() > columns { break }
    left_out = entries.size - shown
    longer = if left_out == 0 { start } else { "{start} and {left_out.with_commas()} more" }
    if longer.char_count() <= columns { line = longer }
  }

  line
}

// Such as "2×50 + 10".
pub fn stack(spacers: [Measure]) -> Text {
  if spacers.is_empty() { return "none" }
  spacers
    .chunks_by(thickness => thickness)
    .map(run => if run.size == 1 { "{run[0]}" } else { "{run.size.with_commas()}×{run[0]}" })
    .join(" + ")
}

// A few words for an offer's row, on the worst thing that it does.
pub fn effect(offer: Offer) -> Text {
  if offer.pairs_lost > 0 {
    "! loses {offer.pairs_lost.with_noun("pair", "pairs")}"
  } else if not offer.stranded.is_empty() {
    "! only partner"
  } else if offer.needs_warning() {
    "! few spacers"
  } else {
    "no loss"
  }
}

// A sentence for each thing that the offer does to the other lenses.
pub fn consequences(offer: Offer, tray: Tray) -> List<Text> {
  claim result.size > 0
  claim if offer.pairs_lost > 0 {
    result[0].starts_with("This lowers the greatest number of pairs")
  }

  claim if not offer.stranded.is_empty() {
    result.any(sentence => sentence.ends_with("with no partner."))
  }

  claim if offer.supplied < offer.others {
    result.any(sentence => sentence.starts_with("Spacers may run short"))
  }

  others = offer.others.with_noun("other lens", "other lenses")
  if not offer.needs_warning() { return ["No pair is lost. {others} can still be paired."] }

  var sentences = List<Text>()
  if offer.pairs_lost > 0 {
    after = offer.others + 1
    sentences.push("{fall_in_pairs(after + offer.pairs_lost, after)}, counting this one.")
  }

  if not offer.stranded.is_empty() {
    sentences.push(
      "It leaves {some_of(offer.stranded.map(at => tray.lenses[at].id))} with no partner."
    )
  }

  if offer.supplied < offer.others {
    sentences.push(shortage(offer.supplied, "{others} that could be paired"))
  }

  sentences
}

// What she reads before she accepts a set that has a warning.
pub fn warning(offer: Offer, tray: Tray) -> Text {
  claim if offer.pairs_lost > 0 { result.contains("This lowers the greatest number of pairs") }
  claim every sentence in consequences(offer, tray) { result.contains(sentence) }

  consequences(offer, tray).join("\n")
}

// What she reads before she reports a damaged part.
pub fn damage(forecast: Forecast) -> Text {
  (before, after) = (forecast.before.pairs, forecast.after.pairs)
  change = if after == before {
    "The greatest number of pairs stays at {before.with_commas()}."
  } else {
    "{fall_in_pairs(before, after)}."
  }

  if forecast_shortage(forecast) is some(words) { "{change}\n{words}" } else { change }
}

// What she reads before parts come back, whether or not there's a warning.
pub fn tallies(forecast: Forecast) -> Text {
  Forecast { before, after, .. } = forecast
  "The number built {movement(before.built, after.built)}.\nThe number that can be paired {movement(before.pairs, after.pairs)}."
}

// Returns none if it costs nothing for the parts to come back.
pub fn return_warning(forecast: Forecast) -> Text? {
  claim if forecast.after.built + forecast.after.pairs
      < forecast.before.built + forecast.before.pairs {
    result is some(words) and words.contains("Warning: this lowers their sum")
  }

  claim if forecast.supplied < forecast.after.pairs {
    result is some(words) and words.contains("Spacers may run short")
  }

  Forecast { before, after, .. } = forecast
  (sum_before, sum_after) = (before.built + before.pairs, after.built + after.pairs)
  var sentences = List<Text>()
  if sum_after < sum_before {
    sentences.push(
      "Warning: this lowers their sum from {sum_before.with_commas()} to {sum_after.with_commas()}."
    )
  }

  if forecast_shortage(forecast) is some(words) { sentences.push(words) }
  if sentences.is_empty() { none } else { sentences.join("\n") }
}

fn movement(before: Size, after: Size) -> Text {
  if after == before { return "stays at {before.with_commas()}" }
  "goes from {before.with_commas()} to {after.with_commas()}"
}

fn fall_in_pairs(before: Int, after: Int) -> Text {
  "This lowers the greatest number of pairs from {before.with_commas()} to {after.with_commas()}"
}

fn shortage(supplied: Size, in_need: Str) -> Text {
  "Spacers may run short: enough were found for {supplied.with_commas()} of the {in_need}."
}

fn forecast_shortage(forecast: Forecast) -> Text? {
  if forecast.supplied >= forecast.after.pairs { return none }
  shortage(forecast.supplied, "{forecast.after.pairs.with_commas()} pairs")
}

// Such as "Sheet 0001, lens L1: thickness was 6,000 µm, now 6,050 µm".
pub fn changed_row(change: ChangedRow) -> Text {
  (sheet, part, differences) = match change {
    :lens(number, then, now) => (
      number,
      Part.lens(then.id),
      [
        difference("diameter", then.diameter, now.diameter),
        difference("thickness", then.thickness, now.thickness),
      ],
    )
    :barrel(number, then, now) => (
      number,
      Part.barrel(then.id),
      [difference("bore", then.bore, now.bore), difference("seat", then.seat, now.seat)],
    )
  }

  "Sheet {sheet_number(sheet)}, {part_name(part)}: {differences.filter_map(words => words).join("; ")}"
}

fn difference(name: Str, then: Measure, now: Measure) -> Text? {
  if then == now { none } else { "{name} was {microns(then)}, now {microns(now)}" }
}

const max_named = 4

fn some_of(ids: [Text]) -> Text {
  if ids.size > max_named {
    return "{ids[..max_named].join(", ")} and {(ids.size - max_named).with_commas()} more"
  }

  if ids.size == 1 { ids[0] } else { "{ids[..ids.size - 1].join(", ")} and {ids[ids.size - 1]}" }
}
