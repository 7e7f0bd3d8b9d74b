import ./findings { Findings }
import ./loops { Lap, Loop }
import ./printouts { sweep_legend }
import ./samples { Sample }
import ./strip
import ./trials { Trial }

test "values are single, listed or stepped" {
  expect parse_values("250") == [250]
  expect parse_values("300,0,5..20:5") == [300, 0, 5, 10, 15, 20]
  expect parse_values("1..10:4") == [1, 5, 9]
  expect parse_values("7..7:9223372036854775807") == [7]
  expect parse_values(each("", "1,", "x", "-1", "1.5", "1..9", "9..1:1", "1..9:0", "1..:2")) is none
}

test "the table shows which pvarp stops the runaway" {
  axes = [
    Axis { setting: :upper_rate, values: [50, 120] },
    Axis { setting: :pvarp, values: [300, 350, 400] },
  ]
  expect draw(Sample.echo.heart(), Settings {}, axes, 7000) == """
    lower-rate=60 av-delay=180 vrp=250 blanking=60 pvab=100
    pavb=30 atrial-output=2500 ventricular-output=2500

                pvarp
    upper-rate  300    350  400
    50          -      -    -
    120         R4 E6  E1   ok

    {sweep_legend}

    Clean runs  1 of 3, each 7.000 s long

    """
}

test "three axes give every combination, with the last changing fastest" {
  axes = [Setting.vrp, Setting.pvab, Setting.pavb].map(setting => Axis { setting, values: [0, 1] })
  expect combinations(Settings {}, axes)
      .map(each_one => "{each_one.vrp}{each_one.pvab}{each_one.pavb}")
      .join(" ")
    == "000 001 010 011 100 101 110 111"
}

test "a sweep's cell has the same counts as the strip for those settings" {
  heart = each(Sample.echo, Sample.early_beat).heart()
  (setting, value) = each((Setting.pvarp, 200), (Setting.pavb, 5), (Setting.atrial_output, 0))
  chosen = Settings {}.changed(setting, value) else panic("it's in range")
  cell = printouts.cell_for(strip.draw(heart, chosen, 7000))
  table_text = draw(heart, Settings {}, [Axis { setting, values: [value] }], 7000)
  expect table_text.contains("\n{value}\n{cell}\n")
}

test "a cell adds up the laps of all the runaways that a strip lists" {
  runaways = [4, 7].map(laps => Loop {
    laps: List.filled_by(laps, lap => Lap { from: lap, echo: lap, to: lap + 1 }),
  })

  found = Findings { annotations: [], runaways }
  expect Outcome.ran(found.totals()).cell() == "R11"
    and printouts.cell_for(report.summary(found, Settings {})) == "R11"
}

// Each is in range for every setting, and some of them make the rates or the AV delay conflict.
type Value = Int where 1 <= it <= 900
type Values = List<Value> where 1 <= it.size <= 3

test "in any heart, each cell of a table agrees with the strip for its row and column" (
  trial: Trial,
  varied: [(Setting, Values); 3],
) {
  set_time_limit(120s)
  var axes = List<Axis>(), size = 1
  for (setting, values) in varied {
    if axes.any(axis => axis.setting == setting) { continue }
    axes.push(Axis { setting, values: values.map(value => Int(value)) })
    size *= values.size
  }

  cells = printouts.table_cells(draw(trial.heart(), trial.settings(), axes, 500))
  expect cells.size == size
  for cell in cells {
    var chosen = Settings {}
    for (label, value) in cell.settings {
      setting = Setting.from_label(label) else panic("{label} isn't a setting")
      chosen = chosen.changed(setting, value) else panic("{label} is out of range")
    }

    if chosen.conflict() is none {
      expect cell.text == printouts.cell_for(strip.draw(trial.heart(), chosen, 500))
    } else {
      expect cell.text == "-"
    }
  }
}
