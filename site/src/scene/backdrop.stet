// Everything behind the stems. The further off a layer is, the less it moves with the camera.
import ./camera { Frame }
import ./paths

pub view Backdrop(frame: Frame) {
  live far_hills = paths.hills(260.0, 210.0)
  live near_hills = paths.hills(170.0, 150.0)
  live far_grass = paths.grass(1, 170.0, 17.0)
  live near_grass = paths.grass(2, 95.0, 15.0)

  <g class="sun" transform="translate({frame.width * 0.76} {-0.68 * frame.sky})">
    <circle r="120" opacity="0.12"/>
    <circle r="78" opacity="0.2"/>
    <circle r="46"/>
  </g>
  <g transform={frame.shift(0.08)}>
    for cloud in 0..7 {
      <path
        class="cloud"
        transform="translate({cloud * 430 - 40} {-390 - cloud * 67 % 130})"
        d="M0 0a26 26 0 0 1 34-28a42 42 0 0 1 78-10a30 30 0 0 1 46 18q26 0 26 20Z"
      />
    }
    <path class="far-hills" d={@far_hills}/>
  </g>
  <path class="near-hills" transform={frame.shift(0.2)} d={@near_hills}/>
  <g transform={frame.shift(0.45)}>
    <path class="far-grass" d={@far_grass}/>
  </g>
  <g transform={frame.shift(0.7)}>
    for flower in 0..18 {
      <Flower x={flower * 260 + flower * 97 % 150} height={80 + flower * 53 % 70}/>
    }
    <path class="near-grass" d={@near_grass}/>
  </g>
}

view Flower(x: Int, height: Int) {
  <g transform="translate({x} {-height})">
    <path class="flower-stalk" d="M0 0Q-10 40-4 {height}"/>
    <path class="petals" d="M-12 0H12M-6-10.4L6 10.4M6-10.4L-6 10.4"/>
    <circle class="flower-eye" r="5"/>
  </g>
}
