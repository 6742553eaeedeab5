// A finish's stars, for the card and for Rounds.
import ../round { Stars }

// The two kinds differ in shape, since a high-contrast theme gives them one color.
pub view StarRow(stars: Stars?) {
  live count = stars else 0

  <span class="stars" role="img" aria-label="{@count} of 3 stars">
    for i in 0..3 {
      if i < @count { <span class="earned">"★"</span> } else { <span>"☆"</span> }
    }
  </span>
}
