// The picture of the meadow, which fills the window.
import ../frames { each_frame }
import ../play
import ../rules/point { Point }
import ./ants { FallenSeed }
import ./backdrop { Backdrop }
import ./camera { Area, Frame, Leeway }
import ./glimpse { Glimpse }
import ./guide { Guide }
import ./hopper { Hopper }
import ./land { Land }
import ./pose { Pose }
import ./ruler { Ruler }
import ./screen { Screen }
import ./stems { Stalk }

// The panels can't be measured until they have been drawn.
var screen = Screen { size: Window.size() }
var has_measured = false

live hopper_pose = Pose(play.visit.game, play.aim.side())
live in_sight = play.outlook.map(forecast => Glimpse(forecast, play.level.sight))

// While he aims, these have to be in sight once the camera has caught up with him.
live must_show: List<Area> = match @in_sight {
  some(seen) => [hopper.area(@hopper_pose)] + seen.areas()
  none => []
}

live needed_leeway =
  camera.make_room(@screen, @hopper_pose.at, play.field.home_x, play.looking, @must_show)

// The camera begins where it would come to rest, so it doesn't sweep the meadow after a reload.
var focus: Point = @hopper_pose.at
var leeway: Leeway = @needed_leeway
live frame = Frame(@screen, @focus, play.field.home_x, leeway: @leeway)

task follow_window {
  loop {
    await Window.wait_for(["resize"])
    measure()
  }
}

task follow_figures { await ruler.watch(".board", () => measure()) }

task follow_footer { await ruler.watch("footer", () => measure()) }

fn measure() {
  size = Window.size()
  is_new_window = not @has_measured or size != @screen.size
  @has_measured = true
  @screen = Screen {
    size,
    panels: [".board", ".tools"].filter_map(selector => Ruler.rect(selector)),
    footer_height: Ruler.rect("footer")?.height else 0.0,
  }

  // A new page or window gets its view at once, and it's longer news that's followed smoothly.
  if is_new_window { @leeway = @needed_leeway }
}

// The camera trails him, so that it doesn't shake with his perch.
task follow_hopper {
  run while @focus.distance_to(@hopper_pose.at) > 1.0

  await each_frame(elapsed => { @focus = @focus.toward(@hopper_pose.at, easing(elapsed)) })
}

// It also eases toward the view that his aim and the news call for.
task follow_aim {
  run while @leeway != @needed_leeway

  await each_frame(elapsed => { @leeway = @leeway.toward(@needed_leeway, easing(elapsed)) })
}

// This is the share of the way that the camera goes in so many milliseconds.
fn easing(elapsed: F64) -> F64 { 1.0 - (-elapsed / 330.0).exp() }

pub view Scene() {
  <svg
    class="scene"
    viewBox="0 {-@frame.sky} {@frame.width} {@frame.height}"
    role="img"
    aria-label="A grasshopper in a meadow of tall stems"
  >
    <Backdrop frame={@frame}/>
    <g transform={@frame.shift(1.0)}>
      for stem in play.field.stems { <Stalk stem={stem}/> }
      <Land meadow={play.field}/>
      if @in_sight is some(seen) { <Guide glimpse={seen} frame={@frame}/> }
      <Hopper pose={@hopper_pose} load={play.load} is_leaping={play.is_flying}/>
      for spill in play.spills { <FallenSeed seed={spill.seed} from={spill.from}/> }
    </g>
  </svg>
}
