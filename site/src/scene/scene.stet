// The picture of the meadow, which fills the window.
import ../play
import ./backdrop { Backdrop }
import ./camera { Frame }
import ./hopper { Hopper }
import ./land { Land }
import ./pose { Pose }
import ./stems { Stalk }

var window_size = Window.size()

live hopper_pose = Pose(play.current, :right)
live frame = Frame(@window_size, @hopper_pose.at, play.field.home_x)

task follow_window {
  loop {
    await Window.wait_for(["resize"])
    @window_size = Window.size()
  }
}

pub view Scene() {
  <svg
    class="scene"
    viewBox="0 {-@frame.sky} {@frame.width} {@frame.height}"
    role="img"
    aria-label="A grasshopper in a meadow of tall stems"
  >
    <Backdrop frame={@frame}/>
    <g transform={@frame.shift(1.0)}>
      for stem in play.field.stems { <Stalk stem={stem}/> }
      <Land meadow={play.field}/>
      <Hopper
        pose={@hopper_pose}
        load={play.load}
        is_leaping={play.current.phase is :flying(_, _)}
      />
    </g>
  </svg>
}
