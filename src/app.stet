// All of the program's state. It knows nothing about the screen.
import ./setup { Setup }

pub data App { setup: Setup }

pub fn App.new() -> App { App { setup: Setup.example() } }
