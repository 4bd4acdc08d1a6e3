import icons { Icon }
import ./logbook { Stars }

pub view StarRow(stars: Stars) {
  <span class="stars" role="img" aria-label="{stars} of 3 stars">
    for i in 0..3 {
      <span class.won={i < stars}><Icon name={icons.star}/></span>
    }
  </span>
}

pub view Badge() {
  <span class="unaided"><Icon name={icons.award}/>"Unaided"</span>
}
