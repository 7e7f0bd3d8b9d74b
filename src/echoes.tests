// These tests tell a wave that has come up from a ventricle from one that's going round without it.
import ./description
import ./printouts
import ./settings { Settings }
import ./strip

// The node conducts just once, and its echo starts a wave that circles the atrium.
const flutter = """
  atrium    ring      cells=40 delay=10 recovery=220
  pathway   node      cells=20 delay=11 recovery=20000
  ventricle ventricle cells=20 delay=3  recovery=280
  join ring:last ring:first one-way
  join ventricle:first node:last one-way
  join node:first ring:first one-way
  extra ventricle:last at=100
  lead ring:6
  lead ventricle:16
  """

test "only the first beat of a flutter is an echo, and the device ignores half of the rest" {
  heart = description.parse(flutter)
  ignored = "AR?  ignored beat: the atrium beat during a refractory period"
  page = strip.draw(heart, Settings {}, 3000)
  expect printouts.prose(page) == """
    lower-rate=60 upper-rate=120 av-delay=180 pvarp=300 vrp=250
    blanking=60 pvab=100 pavb=30 atrial-output=2500 ventricular-output=2500
      0.419 s  AS^  echo from the ventricle, taken for an atrial beat
      0.820 s  {ignored}
      1.625 s  {ignored}
      2.429 s  {ignored}
    Missed captures  0 of 3
    Ignored beats    3
    Echoes followed  1 of 1
    Runaway pacing   none
    """
  expect page.contains("""
    A marker            AS^       AR?       AS        AR?       AS        AR?       AS
    ring               ^===...   o===...   o===...   o===...   o===...   o===...   o===..
                            ^==...    o==...    o==...    o==...    o==...    o==...    o
                                ^===...    o==...    o==...    o==...    o==...    o==...
    """)
  expect strip.draw(heart, Settings {}, 9000)
    .contains("Ignored beats    11\nEchoes followed  1 of 1\n")
}
