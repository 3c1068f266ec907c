import ./model { SmallWorld }

type Move = go_to(u16) | turn(Bool) | choose(u8) | surprise | go_back

test "turning and going to a number show the right hat, whatever came before" (
  world: SmallWorld,
  moves: List<Move>,
) {
  set_time_limit(120s)
  listed = model.hats_in_order(world.bag(), world.tastes())
  if listed.is_empty() { return }

  var browser = Browser.new(Setup.new(world.bag(), world.tastes()))
  for move in moves {
    before = browser.shown_number()
    match move {
      :go_to(probe) => {
        number = probe % (listed.size + 2)
        exists = 1 <= number <= listed.size
        expect browser.look_up(Integer.from_int(number)) == exists
        expect browser.shown_number() == if exists { some(number) } else { before }
      }
      :turn(is_forward) => {
        step = if is_forward { 1 } else { -1 }
        browser.turn(step)
        expect browser.shown_number() == before.map(at => (at + step).clamp(1, listed.size))
      }
      :choose(at) => if before is none {
        browser.select(at % browser.page().choices.size)
        browser.choose()
      }
      :surprise => browser.surprise()
      :go_back => _ = browser.go_back()
    }

    if browser.shown_number() is some(number) {
      expect browser.shown?.page.hat.rows() == listed[number - 1]
    }
  }
}

fn Browser.shown_number(self) -> Int? { (try @shown).page.first.to_int() }
