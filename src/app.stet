// All of the program's state. It knows nothing about the screen.
import ./browser { Browser }
import ./catalog
import ./setup { Setup }

// `browser` is none while the form is on the screen, so a catalog never outlives its yarn and
// tastes.
pub data App { setup: Setup, browser: Browser? = none }

pub fn App.new() -> App { App { setup: Setup.example() } }

pub fn App.open_catalog(edit self) {
  if @setup.count.is_zero() { return }
  @browser = Browser.new(catalog.front_page(@setup.bag, @setup.tastes))
}

pub fn App.close_catalog(edit self) { @browser = none }

pub fn App.go_back(edit self) {
  edit current = @browser else return
  if not current.go_back() { @close_catalog() }
}
