import big { Integer }
import ./yarn { Bag }

test "a pattern has the hat's number, its rows, and what the number depends on" {
  tastes = Tastes { hat_rows: 8, thickest: 7, wants_every_color: true }
  front = catalog.front_page(Bag.of([(:red, 1), (:sky, 30)]), tastes)
  page = front.find(Integer.from_int(4)) else panic("the red row can be any of 8")
  expect lines(page).map(line => tui.format_runs(line, :plain)).join("\n") == """
    Hat No. 4

    Knit from the brim up:
      Rows 1-3    ██ sky    3 rows
      Row 4       ██ red    1 row
      Rows 5-8    ██ sky    4 rows

    Rows used: red 1 of 1, sky 7 of 30
    Tastes: 8 rows, in stripes of 1 to 7, using every color
    """
}
