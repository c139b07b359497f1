// The picture of the meadow, which fills the window.
import ../play
import ../rules/point { Point }
import ./ants { FallenSeed }
import ./backdrop { Backdrop }
import ./camera { Frame }
import ./glimpse { Glimpse }
import ./guide { Guide }
import ./hopper { Hopper }
import ./land { Land }
import ./pose { Pose }
import ./stems { Stalk }

var window_size = Window.size()
var focus = Point { x: 0.0, y: 0.0 }

live hopper_pose = Pose(play.current, play.aim.side())
live in_sight = play.outlook.map(forecast => Glimpse(forecast, play.level.sight))
live frame = Frame(@window_size, @focus, play.field.home_x)

task follow_window {
  loop {
    await Window.wait_for(["resize"])
    @window_size = Window.size()
  }
}

// The camera trails him, so that it doesn't shake with his perch.
task follow_hopper {
  run while @focus.distance_to(@hopper_pose.at) > 1.0

  var last_frame = await Window.next_frame()
  loop {
    now = await Window.next_frame()
    @focus = @focus.toward(@hopper_pose.at, 1.0 - ((last_frame - now) / 330.0).exp())
    last_frame = now
  }
}

pub view Scene() {
  <svg
    class="scene"
    viewBox="0 {-@frame.sky} {@frame.width} {@frame.height}"
    role="img"
    aria-label="A grasshopper in a meadow of tall stems"
  >
    <Backdrop frame={@frame}/>
    <g transform={@frame.shift(1.0)}>
      for stem in play.field.stems { <Stalk stem={stem}/> }
      <Land meadow={play.field}/>
      if @in_sight is some(seen) { <Guide glimpse={seen} frame={@frame}/> }
      <Hopper pose={@hopper_pose} load={play.load} is_leaping={play.is_flying}/>
      for spill in play.spills { <FallenSeed seed={spill.seed} from={spill.from}/> }
    </g>
  </svg>
}
