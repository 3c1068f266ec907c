// All of the program's state. It knows nothing about the screen.
import ./batch { Batch }
import ./browser { Browser }
import ./catalog { Page }
import ./setup { Setup }
import ./typeahead { Typeahead }
import ./yarn { Color }

// A browser holds the form while it's open, so the yarn and tastes can't change under a catalog.
pub type Stage = entering(Setup) | browsing(Browser)

pub data App {
  stage: Stage,
  batch: Batch = Batch.new(),
  batch_screen: BatchScreen? = none,
  go_to: GoTo? = none,
  typeahead: Typeahead = Typeahead.new(),
}

// The batch's screen, which covers the stage while it's open. A catalog doesn't outlive its yarn,
// so the stage may be the form when the knitter came from a catalog.
pub data BatchScreen {
  selected: Size,
  is_from_catalog: Bool,
  // The color that stopped the selected hat from being put back.
  refused: Color? = none,
}

// The "Go to" dialog, which asks for a hat's number: what's typed in it, and the last text that it
// refused.
pub data GoTo { typed: Text = "", refused: Text? = none }

pub fn App.new() -> App { App { stage: :entering(Setup.example()) } }

pub fn App.setup(self) -> read Setup {
  match @stage {
    :entering(form) => form
    :browsing(browser) => browser.setup
  }
}

pub spec fn App.is_on_form(self) -> Bool { @stage is :entering(_) and @batch_screen is none }

// Whether each color has as many rows here as there, between the bag and the batch.
pub spec fn App.has_same_yarn(self, other: App) -> Bool {
  every color: Color {
    @setup().bag.rows_of(color) + @batch.rows_of(color)
      == other.setup().bag.rows_of(color) + other.batch.rows_of(color)
  }
}

pub fn App.open_catalog(edit self) {
  claim @setup().is_like((old self).setup())

  // Yarn and tastes that make any hat at all open a catalog.
  claim (@stage is :browsing(_)) == (@setup().count.value() > 0)

  var form = copy @setup()
  form.stop_typing()
  @stage = if form.count.is_zero() { :entering(form) } else { :browsing(Browser.new(form)) }
}

pub fn App.close_catalog(edit self) {
  claim @setup().is_like((old self).setup())

  @stage = :entering(copy @setup())
}

pub fn App.go_back(edit self) {
  claim @setup().is_like((old self).setup())

  if edit @stage is :browsing(browser) and not browser.go_back() { @close_catalog() }
}

// Moves the finished hat's yarn from the bag to the batch, and starts the catalog again.
pub fn App.keep(edit self) {
  spec was = old self
  claim @has_same_yarn(was) and @setup().tastes == was.setup().tastes
  claim if was.finished_hat() is some(page) {
    @batch.pages == was.batch.pages + [page] and not @is_on_form()
  } else {
    identical(self, was)
  }

  page = @finished_hat() else return
  @stage = :entering(@setup().without(page.hat))
  @batch.add(page)
  @open_catalog()
  if @stage is :entering(_) {
    @batch_screen = BatchScreen { selected: @batch.last_place(), is_from_catalog: true }
  }
}

pub fn App.open_batch(edit self) {
  claim @setup().is_like((old self).setup()) and not @is_on_form()

  if edit @stage is :entering(form) { form.stop_typing() }
  @batch_screen = BatchScreen {
    selected: @batch.last_place(),
    is_from_catalog: @stage is :browsing(_),
  }
}

// Moves the selected hat's yarn from the batch to the bag, unless the bag can't hold it.
pub fn App.put_back(edit self) {
  spec was = old self
  claim @has_same_yarn(was) and @setup().tastes == was.setup().tastes
  claim (@batch_screen is none) == (was.batch_screen is none)
  claim if was.batch_screen is some(screen)
      and was.batch.pages.get(screen.selected) is some(page)
      and every color: Color { not was.setup().overflows(page.hat, color) } {
    @batch.pages == was.batch.pages[..screen.selected] + was.batch.pages[screen.selected + 1..]
  } else {
    @batch == was.batch and @stage == was.stage
  }

  var form = copy @setup()
  edit screen = @batch_screen else return
  page = @batch.pages.get(screen.selected) else return
  screen.refused = form.take_back(page.hat)
  if screen.refused is not none { return }

  @stage = :entering(form)
  @batch.remove(screen.selected)
  screen.selected = min(screen.selected, @batch.last_place())
}

pub fn App.close_batch(edit self) {
  claim @setup().is_like((old self).setup())

  screen = @batch_screen.take() else return
  if screen.is_from_catalog and @stage is :entering(_) { @open_catalog() }
}

// The catalog's finished hat, even if the batch or "Go to" covers it. It's the one that k keeps,
// and that's printed after the batch.
pub fn App.finished_hat(self) -> Frozen<Page>? {
  claim if result is some(page) { page.hat.is_finished() and @setup().makes(page.hat) }

  if @stage is :browsing(browser) { browser.shown?.page } else { none }
}
