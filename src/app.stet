// All of the program's state. It knows nothing about the screen.
import ./browser { Browser }
import ./catalog { Page }
import ./setup { Setup }
import ./typeahead { Typeahead }

// A browser holds the form while it's open, so the yarn and tastes can't change under a catalog.
pub type Stage = entering(Setup) | browsing(Browser)

pub data App { stage: Stage, question: Question? = none, typeahead: Typeahead = Typeahead.new() }

// What's in the dialog that asks for a hat's number, and the last answer that it refused.
pub data Question { typed: Text = "", refused: Text? = none }

pub fn App.new() -> App { App { stage: :entering(Setup.example()) } }

pub fn App.setup(self) -> read Setup {
  match @stage {
    :entering(form) => form
    :browsing(browser) => browser.setup
  }
}

pub fn App.open_catalog(edit self) {
  claim @setup().is_like((old self).setup())

  // Yarn and tastes that make any hat at all open a catalog.
  claim (@stage is :browsing(_)) == (@setup().count.value() > 0)

  var form = copy @setup()
  form.stop_typing()
  @stage = if form.count.is_zero() { :entering(form) } else { :browsing(Browser.new(form)) }
}

pub fn App.close_catalog(edit self) {
  claim @setup().is_like((old self).setup())

  @stage = :entering(copy @setup())
}

pub fn App.go_back(edit self) {
  claim @setup().is_like((old self).setup())

  if edit @stage is :browsing(browser) and not browser.go_back() { @close_catalog() }
}

// The finished hat that's on the screen. Its pattern is printed after the knitter quits.
pub fn App.hat_to_print(self) -> Frozen<Page>? {
  claim if result is some(page) { page.hat.is_finished() and @setup().makes(page.hat) }

  if @stage is :browsing(browser) { browser.shown } else { none }
}
