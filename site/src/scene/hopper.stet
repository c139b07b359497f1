import math { pi }
import ./camera { Area }
import ./paths
import ./pose { Pose }
import ./stems { Seed }

// He's drawn facing right, with his feet at the origin.
pub view Hopper(pose: Pose, load: Int, is_leaping: Bool) {
  <g class="hopper" transform="{paths.placed(pose.at, pose.tilt)} scale({pose.facing.sign} 1)">
    <Pack load={load}/>
    <path class="feelers" d="M27-31Q31-52 48-55M24-32Q22-52 35-62"/>
    <path class="body" d="M-35-13Q-26-27 12-27L17-10Q-14-1-35-13Z"/>
    <path class="belly" d="M-24-14v4M-16-13v5M-8-13v6M0-13v5"/>
    <path class="wing" d="M10-26Q-18-32-40-19Q-12-12 10-19Z"/>
    <path
      class="leg"
      d={if is_leaping { "M14-11l9 5 8-2M5-10l5 7 8 1" } else { "M14-11l7 3 0 8h4M5-10l3 4-3 6h4" }}
    />
    <path class="body" d="M13-27Q20-38 30-31Q38-22 34-12Q24-7 15-13Z"/>
    <path class="scarf" d="M10-30l6-1q-1 10 3 20l-7 2q-4-10-2-21ZM12-13l-9 9-4-5 11-8Z"/>
    <circle class="eye" cx="26" cy="-25" r="5.5"/>
    <circle class="pupil" cx="27.8" cy="-25" r="2.6"/>
    <path class="belly" d="M26-15q4 2 7-1"/>
    if is_leaping {
      <path class="leg" d="M-36-4L-63 3l-4 6"/>
      <path class="thigh" d="M0-19Q-12-22-38-4Q-8-4 1-12Z"/>
    } else {
      <path class="leg" d="M-27-38L-22 0h8"/>
      <path class="thigh" d="M1-17Q-6-31-28-40Q-20-15-5-10Z"/>
    }
  </g>
}

// This is a box round him as he sits, from his wing to his feelers and the top of a full pack.
pub fn area(pose: Pose) -> Area {
  forward = pose.tilt + pose.facing.sign * pi / 2.0
  corners = [(-42.0, -3.0), (-42.0, 68.0), (50.0, -3.0), (50.0, 68.0)].map(
    ((ahead, up)) => pose.at.step(forward, ahead).step(pose.tilt, up)
  )
  Area.joined(corners.map(corner => Area.around(corner, 0.0)))
}

// The seeds are piled on his back in rows of four, so a heavy load looks it.
view Pack(load: Int) {
  <g class="pack">
    for seed in reverse 0..load {
      (row, column) = (seed / 4, seed % 4)
      <g transform="translate({2 - column * 7 - row % 2 * 3} {-22 - row * 8}) rotate({22 - column * 17}) scale(0.75)">
        <Seed/>
      </g>
    }
  </g>
}
