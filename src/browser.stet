// Where the knitter is in the catalog.
import big { Integer }
import ./catalog { Page }
import ./setup { Setup }
import ./shelf { Sample }
import ./surprise
import ./tastes { max_hat_rows }

// A page, which of its choices is highlighted, and some hats from under that one. Pages are shared,
// since the view copies all of its state at every key.
data Bookmark { page: Frozen<Page>, selected: Size = 0, samples: List<Sample> = [] }

// A finished hat, and the form as it would be if that were kept, once that's been counted.
pub data ShownHat { page: Frozen<Page>, leftover: Setup? = none }

pub type Browser {
  // The form, as it was when the catalog was opened.
  pub readonly setup: Setup,
  // The front page, and then one for each stripe that was chosen. None is a finished hat's.
  trail: List<Bookmark>,
  // A finished hat, which covers the trail until it's put away.
  pub readonly shown: ShownHat? = none,
  // The pages that led to the last number that was looked up. Neighboring hats share most of them.
  route: List<Frozen<Page>> = [],
} where trail.size > 0
  // Every hat here comes from the yarn and tastes on the form, which browsing doesn't change.
  claim every mark in @trail { @setup.makes(mark.page.hat) }
  claim every mark in @trail {
    every sample in mark.samples { @setup.makes(sample.page.hat) }
  }
  claim every page in @route { @setup.makes(page.hat) }
  claim if @shown is some(shown) {
    @setup.makes(shown.page.hat) and shown.page.hat.is_finished()
  }
  claim if @shown is some(shown) and shown.leftover is some(left) {
    left.is_left_of(@setup, shown.page.hat)
  }
  claim every method { @setup == old @setup }
  // The trail starts at the page that has every hat, and each of its pages has a highlighted
  // choice.
  claim @trail[0].page.hat.stripes.is_empty()
  claim every mark in @trail { mark.selected < mark.page.choices.size }

pub fn Browser.new(take setup: Setup) -> Browser {
  require not setup.count.is_zero()
  claim result.setup == setup

  front = catalog.front_page(setup.bag, setup.tastes)
  Browser { setup, trail: [Bookmark { page: Frozen.of(front) }] }
}

pub fn Browser.front(self) -> Frozen<Page> { @trail[0].page }

pub fn Browser.page(self) -> Frozen<Page> { @trail[@trail.size - 1].page }

pub fn Browser.selected(self) -> Size { @trail[@trail.size - 1].selected }

pub fn Browser.select(edit self, at: Size) {
  require at < @page().choices.size

  if at != @selected() {
    @trail[@trail.size - 1] = Bookmark { page: @page(), selected: at }
  }
}

pub fn Browser.samples(self) -> [Sample] { @trail[@trail.size - 1].samples }

// How many samples there will be, if the screen has room for `slots`.
pub fn Browser.sample_count(self, slots: Size) -> Int {
  shelf.sample_count(@page().choices[@selected()].hats, slots)
}

pub fn Browser.has_samples_to_knit(self, slots: Size) -> Bool {
  @samples().size != @sample_count(slots)
    or @samples().any(sample => not sample.page.hat.is_finished())
}

// Does one page's worth of work on the samples.
pub fn Browser.knit_samples(edit self, slots: Size) {
  wanted = @sample_count(slots)
  edit here = @trail[@trail.size - 1]
  if here.samples.size == wanted { return shelf.knit_stripe(edit here.samples) }
  here.samples = shelf.pick_samples(Frozen.of(here.page.open(here.selected)), slots)
}

// Moves to the thinnest stripe of the next color that has any, or of the one before if `step`
// is -1.
pub fn Browser.skip_color(edit self, step: Int) {
  page = @page()
  colors = page.choices.map(choice => choice.stripe.color)
  current = colors[@selected()]
  var at: Int = @selected()
  while colors.get(at) == current { at += step }
  wanted = colors.get(at) else return
  @select(colors.find(wanted) else panic("it came from this list"))
}

pub fn Browser.choose(edit self) {
  spec was = old self
  claim (if @trail.size > was.trail.size { some(@page()) } else { @shown?.page }) is some(opened)
    and opened.hat.stripes == was.page().hat.stripes + [was.page().choices[was.selected()].stripe]

  next = Frozen.of(@page().open(@selected()))
  if next.hat.is_finished() {
    @shown = ShownHat { page: next }
  } else {
    @trail.push(Bookmark { page: next })
  }
}

// Shows any hat that begins with the stripes that were chosen.
pub fn Browser.surprise(edit self) {
  claim @shown?.page is some(found) and @page().hat.stripes.is_prefix_of(found.hat.stripes)
  claim identical(@trail, old @trail)

  // It's picked from the whole page, whatever is highlighted or was shown before.
  claim before surprise.pick(from) { from == (old self).page().value }
  claim last surprise.pick returned picked and @shown?.page is some(found) and found.value == picked

  @shown = ShownHat { page: Frozen.of(surprise.pick(@page().value)) }
}

// Shows the hat that has this number, even if it doesn't begin with the chosen stripes. Returns
// false if there's none.
pub fn Browser.look_up(edit self, number: Integer) -> Bool {
  claim result == (1 <= number.value() <= @setup.count.value())
  claim if result {
    @shown?.page is some(page) and page.first.value() == number.value()
  } else {
    @shown == old @shown
  }

  claim identical(@trail, old @trail)
  claim never panics except ["deep recursion"]
  claim terminates

  if not @front().has(number) { return false }
  @route.retain(page => page.has(number))
  var page = @route.last() else @front()
  while not page.hat.is_finished() {
    invariant page.covers(number.value()) and @setup.makes(page.hat)
    decreases max_hat_rows - page.hat.stripes.size

    page = Frozen.of(page.toward(number))
    @route.push(page)
  }

  @shown = ShownHat { page }
  true
}

// Shows the hat that's `step` numbers on from the one that's shown, unless the catalog ends first.
pub fn Browser.turn(edit self, step: Int) {
  if @shown is some(shown) { _ = @look_up(shown.page.first.add_int(step)) }
}

pub fn Browser.count_leftover(edit self) {
  if edit @shown is some(shown) { shown.leftover = @setup.without(shown.page.hat) }
}

// Puts a finished hat away, or else unpicks a stripe. Returns false if there's neither.
pub fn Browser.go_back(edit self) -> Bool {
  if @shown is not none {
    @shown = none
  } else if @trail.size > 1 {
    _ = @trail.pop()
  } else {
    return false
  }

  true
}
