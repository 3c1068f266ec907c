// All of the program's state. It knows nothing about the screen.
import ./browser { Browser }
import ./catalog { Page }
import ./setup { Setup }

// `browser` is none while the form is on the screen, so a catalog never outlives its yarn and
// tastes.
pub data App { setup: Setup, browser: Browser? = none, question: Question? = none }

// What's in the dialog that asks for a hat's number.
pub data Question { typed: Text = "", was_refused: Bool = false }

pub fn App.new() -> App { App { setup: Setup.example() } }

pub fn App.open_catalog(edit self) {
  @setup.stop_typing()
  if @setup.count.is_zero() { return }
  @browser = Browser.new(catalog.front_page(@setup.bag, @setup.tastes))
}

pub fn App.close_catalog(edit self) { @browser = none }

pub fn App.go_back(edit self) {
  edit current = @browser else return
  if not current.go_back() { @close_catalog() }
}

// The finished hat that's on the screen. Its pattern is printed after the knitter quits.
pub fn App.hat_to_print(self) -> Frozen<Page>? { @browser?.shown }
