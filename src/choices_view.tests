// A page of choices, and its counts.
import /test/keyboard { down }
import ./forms
import ./player { Player, in_catalog }
import ./setup { Setup }
import ./tastes { Tastes }
import ./yarn { Color }

test "choosing a stripe opens the hats that begin that way" {
  var player = in_catalog(forms.five_hats())
  expect player.shows("5 hats in all") and player.shows("Nos. 1 to 5") and player.shows("cream 8 1")
  player.press("{down}\r")
  expect player.shows("1 hat from here") and player.shows("No. 2") and player.shows("4 rows to go")
  player.press("\r")
  expect player.shows("Hat No. 2") and player.shows("Rows 5-8 ██ cream")
}

test "the counts on the screen add up" {
  var player = Player.new(Setup.example(), (80, 50))
  player.press("\r")
  var sum = 0
  for line in player.screen.lines() {
    words = line.replace("│", " ").replace(",", "").words().map(word => copy word)
    if words.get(0) == "██" { sum += words[3].to_int() else panic("no count in {line}") }
  }

  expect player.shows("{sum.with_commas()} hats in all")
}

// The hats under a brim of 1 to 8 rows, with six colors that can't run out. These are a(39) down to
// a(32), where a(0) is 1, and each a(n) is 5 times the sum of the 8 before it.
const long_counts: List<(Text, Text)> = [
  ("1,856,567,724,236,369,493,486,225,187,500", "1.8 nonillion"),
  ("309,428,107,561,259,307,460,166,718,750", "309.4 octillion"),
  ("51,571,376,847,199,978,134,658,578,125", "51.5 octillion"),
  ("8,595,233,739,033,794,435,060,640,625", "8.5 octillion"),
  ("1,432,539,667,256,062,500,280,800,000", "1.4 octillion"),
  ("238,756,729,667,807,538,612,000,000", "238.7 septillion"),
  ("39,792,808,021,055,016,672,000,000", "39.7 septillion"),
  ("6,632,137,960,691,984,287,110,000", "6.6 septillion"),
]

test "a long count is cut short to its name, and is exact when it's highlighted" {
  var player = Player.new(forms.six_colors())
  player.press("\r")
  for at, (exact, name) in long_counts {
    expect player.choice_lines()[at] == "white {at + 1} {name}"
    expect player.panel(1).ends_with("Exactly {exact}")
    player.press(down)
  }
}

test "a wide screen has every digit of every choice's count" {
  var player = Player.new(forms.six_colors(), (200, 60))
  player.press("\r")
  expect player.choice_lines() == Color.all[..6].flat_map(color => {
    List.filled_by(8, at => "{color.name} {at + 1} {long_counts[at].0}")
  })

  expect not player.shows("Exactly")
}

test "the longest name of a count fits on its line" {
  var player = Player.new(forms.plenty(16, Tastes { hat_rows: 40 }))
  player.press("\r")

  // That's 15 × 16^38, since the second row is any other color, and the rest are any at all.
  expect player.choice_lines()[0] == "white 1 85.6 quattuordecillion"
  expect player.panel(1)
    .ends_with("Exactly 85,634,861,562,357,592,863,497,158,166,969,708,182,964,797,440")
}

test "long totals and numbers keep every digit, on each screen that has them" {
  in_all = "13,367,280,982,360,609,143,335,778,210,000"
  var player = Player.new(forms.six_colors())
  expect player.panel(3).contains("{in_all} hats That's 13.3 nonillion")
  player.press("\r")
  expect player.panel(1).starts_with("{in_all} hats in all Nos. 1 to {in_all} ")

  player.press("{down}\r")
  (first, last) =
    ("1,856,567,724,236,369,493,486,225,187,501", "2,165,995,831,797,628,800,946,391,906,250")
  expect player.panel(1).starts_with("{long_counts[1].0} hats from here Nos. {first} to {last} ")
  expect player.choice_lines()[0] == "cream 1 {long_counts[2].1}"
  expect player.panel(1).ends_with("Exactly {long_counts[2].0}")

  player.press("g")
  expect player.shows("Nos. 1 to {in_all} ")
  player.press("{first}\r")
  expect player.panel(1).starts_with("Hat No. {first} Knit from the brim up: Rows 1-2 ██ white")
}
