// The state of the screen, and what the assembler can do to it. There are no ports here: a key
// only proposes a decision, and `advance` is called once that has been saved.
import ./bench { Assembly, Bench, Decision, Restoration, Teardown, parts_of }
import ./matching { Matching }
import ./notice { ChangedRow, changed_rows, misses_no_change }
import ./offers {
  Offer, costs_nothing, has_too_many_spacers, is_honest, offers_every_partner, strands,
}
import ./outlook { Outlook }
import ./pairs { has_only_suitable_pairs, no_pairing_exceeds }
import ./parts { Kit }
import ./queue { Waiting, has_every_lens, queue_of }
import ./tray { Part }

pub type Dialog =
  // About the selected offer.
  | warning
  | choose_damaged(parts: List<Part>, row: Size)
  | confirm_damaged(Part, Forecast)
  | choose_restored(row: Size)
  | confirm_restored(Restoration, Forecast)
  | sheet(number: Size)
  // `refused` is the last number that had no sheet.
  | go_to_sheet(from: Size, typed: Text, refused: Text?)
  | take_apart(marks: Marks, row: Size, forecast: Forecast)
  | stock
  | changed_rows(List<ChangedRow>)
  | failure(message: Text)

// The parts of assembly `number`, and which of them she has marked.
pub data Marks { number: Size, parts: List<Part>, is_damaged: List<Bool> }

pub fn Marks.decision(self, now: Moment) -> Decision {
  var damaged = List<Part>()
  for row, part in @parts {
    if @is_damaged[row] { damaged.push(part) }
  }

  :taken_apart(Teardown { number: @number, damaged, taken_apart_at: now })
}

// How many assemblies stand, and how many more lenses can be paired.
pub data Tally { built: Size, pairs: Size }

// What it would do to report damage, or to give parts back. Separate spacers have been found for
// `supplied` of the pairs that there would be after it.
pub data Forecast { before: Tally, after: Tally, supplied: Size }

pub type App {
  pub readonly bench: Bench,
  pub readonly outlook: Outlook,
  pub readonly queue: List<Waiting>,
  pub readonly lens_row: Size,
  // For the selected lens.
  pub readonly offers: List<Offer>,
  pub offer_row: Size = 0,
  pub dialog: Dialog? = none,
  // The disk had room for the last decision, but not for the plan.
  pub is_plan_unsaved: Bool = false,
}
  // What's on the screen is never out of date.
  claim identical(@outlook.pairs.tray, @bench.tray)
  claim every offer in @offers { is_honest(offer, @bench.tray) }

  // **No set on offer has more spacers than the limit** that was loaded.
  claim every offer in @offers { not has_too_many_spacers(offer, @bench.received) }

  // Every lens is in the queue, and the selected one has all its barrels.
  claim has_every_lens(@queue, @bench.tray)
  claim if @queue.get(@lens_row) is some(waiting) {
    offers_every_partner(@offers, waiting.lens, @bench.tray)
  }

pub fn App.new(bench: Bench, saved_plan: [Kit] = []) -> App {
  // **A start tells of every used part whose row has changed.**
  claim misses_no_change(
    if result.dialog is some(:changed_rows(listed)) { listed[..] } else { [] },
    bench.used.builds,
    bench.received,
  )

  var app = App.at_row(bench, Outlook.resume(bench.tray, saved_plan), 0)
  changes = changed_rows(bench)
  if not changes.is_empty() { app.dialog = :changed_rows(changes) }
  app
}

fn App.at_row(take bench: Bench, take outlook: Outlook, lens_row: Size) -> App {
  proved require identical(outlook.pairs.tray, bench.tray)

  queue = queue_of(bench)
  offers = if queue.get(lens_row) is some(waiting) { outlook.offers(waiting.lens) } else { [] }
  App { bench, outlook, queue, lens_row, offers }
}

pub fn App.lens(self) -> Size? { @queue.get(@lens_row)?.lens }

pub fn App.offer(self) -> read Offer? { @offers.get(@offer_row) }

pub fn App.select_lens(edit self, row: Size) {
  if row == @lens_row { return }
  @offers = @outlook.offers(@queue[row].lens)
  @lens_row = row
  @offer_row = 0
}

// Proposes to build the selected set, or else opens its warning.
pub fn App.accept(edit self, now: Moment) -> Decision? {
  // **She's always warned.** A set is only accepted by this key if it costs nothing, and takes no
  // other lens's only partner.
  claim if result is some(decision) {
    @offer() is some(offer)
      and decision is :built(assembly)
      and assembly.kit == offer.pick.kit(@bench.tray)
      and costs_nothing(offer.pick, @bench.tray)
      and every lens: Size { not strands(offer.pick, lens, @bench.tray) }
  }

  claim if result is none and @offer() is not none { @dialog is some(:warning) }

  offer = try @offer()
  if not offer.needs_warning() { return @build(offer, now) }
  @dialog = :warning
  none
}

pub fn App.accept_despite_warning(self, now: Moment) -> Decision {
  require @dialog is some(:warning)

  claim @offer() is some(offer)
    and result is :built(assembly)
    and assembly.kit == offer.pick.kit(@bench.tray)

  @build(@offer() else panic("a warning is about an offer"), now)
}

fn App.build(self, offer: Offer, now: Moment) -> Decision {
  :built(Assembly {
    kit: offer.pick.kit(@bench.tray),
    limits: @bench.tray.limits,
    accepted_at: now,
  })
}

pub fn App.defer(self) -> Decision? { :deferred(@bench.tray.lenses[try @lens()].id) }

// Lists every part on the tray, starting with those of the selected set.
pub fn App.report_damage(edit self) {
  tray = @bench.tray
  var parts = Set<Part>()
  if @lens() is some(lens) { parts.add(:lens(tray.lenses[lens].id)) }
  if @offer() is some(offer) {
    parts.add(:barrel(tray.barrels[offer.pick.barrel].id))
    for thickness in offer.pick.spacers { parts.add(:spacer(thickness)) }
  }

  parts.extend(tray.parts())
  @dialog = :choose_damaged(parts.keys(), 0)
}

// Asks her to confirm, since it may cost pairs.
pub fn App.choose_damaged(edit self, part: Part) {
  @dialog = :confirm_damaged(part, @forecast(:damaged(part)))
}

// The part on this row of the list of damaged ones, which has the latest first.
pub fn App.restoration(self, row: Size) -> Restoration {
  place = @bench.used.damaged.size - 1 - row
  Restoration { part: @bench.used.damaged[place], place }
}

pub fn App.choose_restored(edit self, row: Size) {
  chosen = @restoration(row)
  @dialog = :confirm_restored(chosen, @forecast(:restored(chosen)))
}

// Lists a standing assembly's parts, all good at first.
pub fn App.open_take_apart(edit self, number: Size, now: Moment) {
  parts = parts_of(@bench.used.builds[number - 1].assembly.kit)
  @show_marks(Marks { number, is_damaged: List.filled(parts.size, false), parts }, 0, now)
}

pub fn App.toggle_mark(edit self, take marks: Marks, row: Size, now: Moment) {
  var changed = marks
  changed.is_damaged[row] = not changed.is_damaged[row]
  @show_marks(changed, row, now)
}

fn App.show_marks(edit self, marks: Marks, row: Size, now: Moment) {
  @dialog = :take_apart(marks, row, @forecast(marks.decision(now)))
}

// Both numbers are exact, judging each pair against the whole stock.
spec fn is_tally_of(tally: Tally, bench: Bench) -> Bool {
  tally.built == bench.used.builds.count(build => build.teardown is none)
    and no_pairing_exceeds(bench.tray, tally.pairs)
    and any matching: Matching {
      matching.size == tally.pairs and has_only_suitable_pairs(matching, bench.tray)
    }
}

fn App.forecast(self, decision: Decision) -> Forecast {
  claim is_tally_of(result.before, @bench) and is_tally_of(result.after, @bench_after(decision))

  next = @bench_after(decision)
  outlook = @outlook_for(next)
  Forecast {
    before: Tally { built: @bench.assembly_count(), pairs: @outlook.pairs.greatest() },
    after: Tally { built: next.assembly_count(), pairs: outlook.pairs.greatest() },
    supplied: outlook.supplied(),
  }
}

// Returns the bench as it would be after a decision that this app has proposed.
pub fn App.bench_after(self, decision: Decision) -> Bench {
  claim result.decisions == @bench.decisions + [decision]

  var next = copy @bench
  next.apply(decision) catch _ { panic("only what the bench allows is proposed") }
  next
}

// Carries the plan over to a bench that has one more decision.
pub fn App.outlook_for(self, next: Bench) -> Outlook {
  claim identical(result.pairs.tray, next.tray)

  accepted = if next.decisions.last() is some(:built(assembly)) {
    @outlook.pairs.locate([assembly.kit]).pop()
  } else {
    none
  }

  var earlier = if accepted is some(pick) { @outlook.plan_after(pick) } else { @outlook.plan() }

  // A set that comes back is tried last, so that it can't take another pair's spacers.
  if next.decisions.last() is some(:taken_apart(teardown)) {
    earlier.push(next.used.builds[teardown.number - 1].assembly.kit)
  }

  Outlook.of(next.tray, earlier)
}

// Moves on to a bench that has one more decision. A lens that has come back is selected. If the
// selected lens has gone or been deferred, the next one down comes up, or else the first. Otherwise
// the same lens and barrel stay selected.
pub fn App.advance(edit self, take next: Bench, take outlook: Outlook) {
  proved require identical(outlook.pairs.tray, next.tray)

  claim identical(@bench, next) and identical(@outlook, outlook)

  decision = next.decisions.last() else panic("there's a new decision")
  returned_row = row_of_returned_lens(next)
  is_moved_on = decision is :deferred(_) or returned_row is not none
  same_row = if is_moved_on { none } else { @row_of_lens_in(next) }
  row_below = if @lens_row + 1 == @queue.size { 0 } else { @lens_row }
  barrel = @offer().map(offer => copy @bench.tray.barrels[offer.pick.barrel])
  self = App.at_row(next, outlook, returned_row else same_row else row_below)
  if same_row is not none {
    @offer_row =
      @offers.find_where(offer => @bench.tray.barrels[offer.pick.barrel] == barrel) else 0
  }

  if @bench.sheet_of_last_decision() is some(number) { @dialog = :sheet(number) }
}

// Where the selected lens is in the queue of a later bench.
fn App.row_of_lens_in(self, later: Bench) -> Size? {
  selected = @bench.tray.lenses[try @lens()]
  queue_of(later).find_where(waiting => later.tray.lenses[waiting.lens] == selected)
}

// Where a lens is in the queue, if the last decision gave one back.
fn row_of_returned_lens(bench: Bench) -> Size? {
  id = match try bench.decisions.last() {
    :taken_apart(teardown) => bench.used.builds[teardown.number - 1].assembly.kit.lens.id
    :restored(Restoration { part: :lens(restored), .. }) => restored
    else => return none
  }

  queue_of(bench).find_where(waiting => bench.tray.lenses[waiting.lens].id == id)
}

// Shows the sheet that has the number which she has typed, or else asks again.
pub fn App.go_to_sheet(edit self, from: Size, typed: Str) {
  @dialog = if typed.to_int() is some(number) and 1 <= number <= @bench.used.builds.size {
    :sheet(number)
  } else {
    :go_to_sheet(from, "", typed)
  }
}

pub fn App.open_last_sheet(edit self) { @dialog = :sheet(@bench.used.builds.size) }
