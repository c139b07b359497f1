import ../rules/levels { most_stars }

pub view Stars(earned: Int) {
  <span class="stars" role="img" aria-label="{earned} of {most_stars} stars">
    for star in 1..=most_stars {
      <span class.earned={star <= earned} class.bumper={star == most_stars}>"★"</span>
    }
  </span>
}
