// All of the program's state. It knows nothing about the screen.
import ./batch { Batch }
import ./browser { Browser }
import ./catalog { Page }
import ./setup { Setup }
import ./typeahead { Typeahead }
import ./yarn { Color }

// A browser holds the form while it's open, so the yarn and tastes can't change under a catalog.
pub type Stage = entering(Setup) | browsing(Browser)

pub data App {
  stage: Stage,
  batch: Batch = Batch.new(),
  review: Review? = none,
  question: Question? = none,
  typeahead: Typeahead = Typeahead.new(),
}

// The batch's screen, which covers the stage while it's open. A catalog doesn't outlive its yarn,
// so the stage may be the form when the knitter came from a catalog.
pub data Review {
  selected: Size,
  is_from_catalog: Bool,
  // The color that stopped the selected hat from being put back.
  refused: Color? = none,
}

// What's in the dialog that asks for a hat's number, and the last answer that it refused.
pub data Question { typed: Text = "", refused: Text? = none }

pub fn App.new() -> App { App { stage: :entering(Setup.example()) } }

pub fn App.setup(self) -> read Setup {
  match @stage {
    :entering(form) => form
    :browsing(browser) => browser.setup
  }
}

pub spec fn App.is_on_form(self) -> Bool { @stage is :entering(_) and @review is none }

// Whether each color has as many rows here as there, between the bag and the batch.
pub spec fn App.has_same_yarn(self, other: App) -> Bool {
  every color: Color {
    @setup().bag.rows_of(color) + @batch.rows_of(color)
      == other.setup().bag.rows_of(color) + other.batch.rows_of(color)
  }
}

pub fn App.open_catalog(edit self) {
  claim @setup().is_like((old self).setup())

  // Yarn and tastes that make any hat at all open a catalog.
  claim (@stage is :browsing(_)) == (@setup().count.value() > 0)

  var form = copy @setup()
  form.stop_typing()
  @stage = if form.count.is_zero() { :entering(form) } else { :browsing(Browser.new(form)) }
}

pub fn App.close_catalog(edit self) {
  claim @setup().is_like((old self).setup())

  @stage = :entering(copy @setup())
}

pub fn App.go_back(edit self) {
  claim @setup().is_like((old self).setup())

  if edit @stage is :browsing(browser) and not browser.go_back() { @close_catalog() }
}

// Moves the finished hat's yarn from the bag to the batch, and starts the catalog again.
pub fn App.keep(edit self) {
  spec was = old self
  claim @has_same_yarn(was) and @setup().tastes == was.setup().tastes
  claim if was.hat_to_print() is some(page) {
    @batch.pages == was.batch.pages + [page] and not @is_on_form()
  } else {
    identical(self, was)
  }

  page = @hat_to_print() else return
  @stage = :entering(@setup().without(page.hat))
  @batch.add(page)
  @open_catalog()
  if @stage is :entering(_) {
    @review = Review { selected: @batch.last_place(), is_from_catalog: true }
  }
}

pub fn App.open_batch(edit self) {
  claim @setup().is_like((old self).setup()) and not @is_on_form()

  if edit @stage is :entering(form) { form.stop_typing() }
  @review = Review { selected: @batch.last_place(), is_from_catalog: @stage is :browsing(_) }
}

// Moves the selected hat's yarn from the batch to the bag, unless the bag can't hold it.
pub fn App.put_back(edit self) {
  spec was = old self
  claim @has_same_yarn(was) and @setup().tastes == was.setup().tastes
  claim (@review is none) == (was.review is none)
  claim if was.review is some(review)
      and was.batch.pages.get(review.selected) is some(page)
      and every color: Color { not was.setup().overflows(page.hat, color) } {
    @batch.pages == was.batch.pages[..review.selected] + was.batch.pages[review.selected + 1..]
  } else {
    @batch == was.batch and @stage == was.stage
  }

  var form = copy @setup()
  edit review = @review else return
  page = @batch.pages.get(review.selected) else return
  review.refused = form.take_back(page.hat)
  if review.refused is not none { return }

  @stage = :entering(form)
  @batch.remove(review.selected)
  review.selected = min(review.selected, @batch.last_place())
}

pub fn App.close_batch(edit self) {
  claim @setup().is_like((old self).setup())

  review = @review.take() else return
  if review.is_from_catalog and @stage is :entering(_) { @open_catalog() }
}

// The finished hat that's on the screen, or that the batch covers. Its pattern is printed after the
// knitter quits.
pub fn App.hat_to_print(self) -> Frozen<Page>? {
  claim if result is some(page) { page.hat.is_finished() and @setup().makes(page.hat) }

  if @stage is :browsing(browser) { browser.shown } else { none }
}
