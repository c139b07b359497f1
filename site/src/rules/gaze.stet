// His aim, and the side that the view looks to, which follows it.
import json { Json }
import ./flight { Aim }
import ./stem { Side }

const first_aim = Aim { heading: 30, push: 85 }
const aim_from_home = Aim { heading: -30, push: 85 }

// The view isn't turned until he has been home, and from then on it turns to the side he aims at.
pub data Gaze { aim: Aim, turned_to: Side? }
Gaze is Json

pub fn Gaze.new() -> Gaze { Gaze { aim: first_aim, turned_to: none } }

pub fn Gaze.from_home() -> Gaze { Gaze { aim: aim_from_home, turned_to: :left } }

pub fn Gaze.looking(self) -> Side { @turned_to else :right }

pub fn Gaze.point(edit self, wanted: Aim) {
  @aim = wanted
  if @turned_to is not none and wanted.heading != 0 { @turned_to = wanted.side() }
}

test "the view follows his aim only once he has been home, and straight up keeps its side" {
  var fresh = Gaze(), home = Gaze.from_home()
  for (heading, side) in [(0, Side.left), (10, :right), (0, :right), (-10, :left)] {
    fresh.point(Aim { heading, push: 40 })
    home.point(Aim { heading, push: 40 })
    expect fresh.looking() == :right and home.looking() == side
  }
}
