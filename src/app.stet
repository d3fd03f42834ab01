// The state of the screen, and what the assembler can do to it. There are no ports here.
import ./bench { Bench }
import ./outlook { Offer, Outlook, is_honest }

pub type App {
  pub readonly bench: Bench,
  pub readonly outlook: Outlook,
  // The positions of the lenses on the tray, in the order that they're shown.
  pub readonly queue: List<Size>,
  pub readonly lens_row: Size,
  // For the selected lens.
  pub readonly offers: List<Offer>,
  pub offer_row: Size = 0,
}
  // What's on the screen is never out of date.
  claim identical(@outlook.pairs.tray, @bench.tray)
  claim every offer in @offers { is_honest(offer, @bench.tray) }

pub fn App.new(take bench: Bench) -> App {
  outlook = Outlook.of(bench.tray)
  queue = List<Size>.filled_by(bench.tray.lenses.size, at => at)
  offers = if queue.first() is some(lens) { outlook.offers(lens) } else { [] }
  App { bench, outlook, queue, lens_row: 0, offers }
}

pub fn App.lens(self) -> Size? { try @queue.get(@lens_row) }

pub fn App.offer(self) -> read Offer? { @offers.get(@offer_row) }

pub fn App.select_lens(edit self, row: Size) {
  if row == @lens_row { return }
  @offers = @outlook.offers(@queue[row])
  @lens_row = row
  @offer_row = 0
}
