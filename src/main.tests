// These tests run the real main on a simulated machine.
import server/scenarios { CommandResult, run_command, start_command, write_file }
import ./printouts
import ./samples { Sample }

// A ventricular beat comes up to the atrium by two separate ways.
const forked = """
  atrium    a     cells=12 delay=4  recovery=150
  pathway   quick cells=12 delay=10 recovery=300
  pathway   slow  cells=40 delay=10 recovery=300
  ventricle v     cells=12 delay=3  recovery=280
  join v:first quick:first one-way
  join v:first slow:first one-way
  join quick:last a:last one-way
  join slow:last a:last one-way
  extra v:last at=100
  lead a:6
  lead v:6
  """

// A ventricular beat comes up to the atrium once, and then circles it.
const ring = """
  atrium    ring cells=40 delay=10 recovery=200
  pathway   node cells=10 delay=12 recovery=20000
  ventricle v    cells=14 delay=3  recovery=280
  join ring:last ring:first one-way
  join v:first node:last one-way
  join node:first ring:10 one-way
  extra v:last at=100
  lead ring:8
  lead v:8
  """

const stray_join = """
  atrium a cells=20 delay=4 recovery=220
  ventricle v cells=20 delay=3 recovery=280
  join a:last node:first
  lead a:6
  lead v:16
  """

fn with_hearts(scene: fn()) {
  scenarios.run(main, autostart: false, () => {
    for sample in Sample.all { write_file(sample.name, sample.description()) }
    write_file("forked", forked)
    write_file("ring", ring)
    write_file("stray_join", stray_join)
    write_file("broken", "# A strand with no cells\natrium top delay=4")
    write_file("empty", "")
    write_file("binary", [0xff, 0xfe])
    scene()
  })
}

const expected_pages = embed "expected/"

test "each command prints its whole page, byte for byte" with scenarios {
  (arguments, file) = each(
    ("strip early_beat --seconds 6", "early-beat.txt"),
    (
      "strip early_beat --seconds 2 --set blanking=0 --set vrp=0 --set atrial-output=100",
      "own-pulses.txt",
    ),
    ("strip forked --seconds 2", "forked.txt"),
    ("strip ring --seconds 2", "ring.txt"),
    ("sweep echo", "default-sweep.txt"),
    (
      "sweep early_beat --seconds 3 --vary ventricular-output=0,2500 --vary av-delay=180,1000 "
        + "--vary pavb=10..30:10",
      "three-axes.txt",
    ),
    ("settings", "settings.txt"),
  )
  (_, page) =
    expected_pages.first_where(((name, _)) => name == file) else panic("{file} is missing")
  with_hearts(() => {
    expect run_command(arguments) == CommandResult { exit_code: 0, stdout: page.utf8_lossy() }
  })
}

test "a strip follows the settings and the length that are asked for" with scenarios {
  with_hearts(() => {
    result = run_command("strip healthy --seconds 1 --set lower-rate=90 --set av-delay=100")
    expect result.exit_code == 0 and result.stderr == ""
    expect result.stdout.starts_with("lower-rate=90 upper-rate=120 av-delay=100 ")
    expect result.stdout.contains("Missed captures  0 of 2\n")
  })
}

test "a sweep varies the default timers, apart from one that's set" with scenarios {
  with_hearts(() => {
    result = run_command("sweep healthy --seconds 1 --set av-delay=200")
    expect result.exit_code == 0 and result.stdout.contains(" av-delay=200 ")
    expect result.stdout.contains("\npvarp\n200    250  300  350  400  450\nok     ok ")
  })
}

test "each cell of a sweep says what the strip command says of its settings" with scenarios {
  set_time_limit(120s)

  // The counts are of the cells and of the different things that they say, so that cells can't
  // change places unnoticed.
  (run, options, size, different) = each(
    ("echo --seconds 7", "--vary pvarp=400,300,350", 3, 3),
    (
      "echo --seconds 7",
      "--set pvarp=250 --vary upper-rate=120,50,100 --vary atrial-output=0,2500",
      6,
      4,
    ),
    (
      "early_beat --seconds 3",
      "--vary pavb=30,5 --vary ventricular-output=2500,0 --vary av-delay=180,1000,30",
      12,
      5,
    ),
    ("echo --seconds 7", "--vary loop-beats=0,1,3 --vary loop-window=315,400", 6, 3),
    (
      "echo --seconds 6",
      "--set lower-rate=80 --set av-delay=220 --set pvarp=400 --vary ncap=0,300,450",
      3,
      3,
    ),
  )
  with_hearts(() => {
    page = run_command("sweep {run} {options}").stdout
    cells = printouts.table_cells(page)
    expect Set.of(cells.map(cell => cell.settings)).size == size
    expect Set.of(cells.map(cell => cell.text)).size == different
    for cell in cells {
      changes = cell.settings.map(((label, value)) => "--set {label}={value}")
      strip = run_command("strip {run} {changes.join(" ")}")
      expect cell.text == if strip.exit_code == 2 { "-" } else { printouts.cell_for(strip.stdout) }
    }

    clean = cells.count(cell => cell.text == "ok")
    expect page.contains("Clean runs  {clean} of {cells.count(cell => cell.text != "-")},")
  })
}

test "bad input is explained, and exits with 2" with scenarios {
  (arguments, message) = each(
    ("strip missing", "\"missing\": no such file or folder"),
    ("strip broken", "broken:2: cells= is missing"),
    ("strip stray_join", "stray_join:3: no strand node is described above"),
    ("strip empty", "empty: there's no lead in an atrium"),
    ("strip echo --set pvrap=1", "there's no setting pvrap (`pacer settings` lists them)"),
    ("strip echo --set pvarp=-1", "pvarp has to be 0 or more"),
    ("strip echo --set loop-beats=-1", "loop-beats has to be 0 or more"),
    ("strip echo --set ncap=-1", "ncap has to be 0 or more"),
    ("strip echo --set pvarp=9000000000000000000", "pvarp is too large to count"),
    ("strip echo --set upper-rate=0", "upper-rate has to be from 1 to 60000"),
    ("strip echo --set upper-rate=59", "lower-rate is above upper-rate"),
    ("strip echo --set av-delay=1000", "av-delay has to be shorter than a beat at lower-rate"),
    ("sweep echo --vary rate=1", "there's no setting rate (`pacer settings` lists them)"),
    ("sweep echo --vary vrp=1..9", "vrp needs values such as 200..400:50 or 250,300"),
    ("sweep echo --vary av-delay=0..9:3", "av-delay has to be 1 or more"),
    ("sweep echo --vary vrp=1 --vary vrp=2", "vrp is already set or varied"),
    ("sweep echo --set vrp=1 --vary vrp=2", "vrp is already set or varied"),
    ("sweep echo --set av-delay=90 --set pvarp=2", "name a setting to sweep with --vary"),
  )
  with_hearts(() => {
    expect run_command(arguments) == CommandResult { exit_code: 2, stderr: "pacer: {message}\n" }
  })
}

test "what the libraries refuse also exits with 2" with scenarios {
  arguments =
    each("", "strip", "strip binary", "strip echo --seconds 0", "strip echo --set pvarp=2.5")
  with_hearts(() => {
    result = run_command(arguments)
    expect result.exit_code == 2 and result.stdout == "" and result.stderr != ""
  })
}

test "every setting is listed" with scenarios {
  with_hearts(() => {
    lines = run_command("settings").stdout.lines().map(line => line.words().list().join(" "))
    expect lines.size == 15
    expect lines[4] == "pvarp 300 ms 0 or more atrial refractory period after a ventricular event"
    expect lines[14].starts_with("ncap 0 ms 0 or more ")
  })
}

test "a reader that goes away ends the tool with 141" with scenarios {
  with_hearts(() => {
    process = start_command("settings")
    process.close_output()
    expect process.wait_for_exit(1m) == 141
  })
}
