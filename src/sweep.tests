import ./samples { Sample }
import ./strip

test "values are single, listed or stepped" {
  expect parse_values("250") == [250]
  expect parse_values("300,0,5..20:5") == [300, 0, 5, 10, 15, 20]
  expect parse_values("1..10:4") == [1, 5, 9]
  expect parse_values("7..7:9223372036854775807") == [7]
  expect parse_values(each("", "1,", "x", "-1", "1.5", "1..9", "9..1:1", "1..9:0", "1..:2")) is none
}

test "the table shows which pvarp stops the runaway" {
  axes = [
    Axis { setting: :upper_rate, values: [50, 120] },
    Axis { setting: :pvarp, values: [300, 350, 400] },
  ]
  expect draw(Sample.echo.heart(), Settings {}, axes, 7000) == """
    lower-rate=60 av-delay=180 vrp=250 blanking=60 pvab=100
    pavb=30 atrial-output=2500 ventricular-output=2500

                pvarp
    upper-rate  300    350  400
    50          -      -    -
    120         R4 E6  E1   ok

    {legend}

    Clean runs  1 of 3, each 7.000 s long

    """
}

test "three axes give every combination, with the last changing fastest" {
  axes = [Setting.vrp, Setting.pvab, Setting.pavb].map(setting => Axis { setting, values: [0, 1] })
  expect combinations(Settings {}, axes)
      .map(each_one => "{each_one.vrp}{each_one.pvab}{each_one.pavb}")
      .join(" ")
    == "000 001 010 011 100 101 110 111"
}

// The number that follows these words in a summary, where "none" counts as 0.
fn count_after(text: Str, words: Str) -> Int {
  (_, some(rest)) = text.cut_text(words) else panic("the summary lacks {words}")
  rest.words().first()?.to_int() else 0
}

test "a sweep's cell has the same counts as the strip for those settings" {
  heart = each(Sample.echo, Sample.early_beat).heart()
  (setting, value) = each((Setting.pvarp, 200), (Setting.pavb, 5), (Setting.atrial_output, 0))
  chosen = Settings {}.changed(setting, value) else panic("it's in range")
  summary = strip.draw(heart, chosen, 7000)

  var faults = List<Text>()
  for (letter, words) in [
    ("R", "Runaway pacing"),
    ("E", "Echoes followed"),
    ("I", "Ignored beats"),
    ("M", "Missed captures"),
  ] {
    count = count_after(summary, words)
    if count > 0 { faults.push("{letter}{count}") }
  }

  cell = if faults.is_empty() { "ok" } else { faults.join(" ") }
  table_text = draw(heart, Settings {}, [Axis { setting, values: [value] }], 7000)
  expect table_text.contains("\n{value}\n{cell}\n")
}
