import ../rules/levels { star_seeds }

pub view Stars(stored: Int) {
  earned = levels.stars(stored)

  <span class="stars" role="img" aria-label="{earned} of {star_seeds.size} stars">
    for star in 0..star_seeds.size { <span class.earned={star < earned}>"★"</span> }
  </span>
}
