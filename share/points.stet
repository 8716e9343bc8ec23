// The points that one measure hands out. They're counted in halves, since a tie can split one.
import ./measure { Direction, Figure }

// Whether the first figure ranks above the second. A missing one is none, and ranks last.
pub fn beats(better: Direction, figure: Figure?, other: Figure?) -> Bool {
  own = figure else return false
  theirs = other else return true
  if better is :higher { own > theirs } else { own < theirs }
}

// A hotel earns a point for taking part, one for each rival that it beats, and half for each that
// it ties with. `ties_split_their_places` shows that this is the same as sharing out the places.
pub fn half_points(better: Direction, own: Figure?, rivals: [Figure?]) -> Int {
  2 + rivals.sum(rival => halves_against(better, own, rival))
}

pub fn halves_against(better: Direction, own: Figure?, rival: Figure?) -> Int {
  if beats(better, own, rival) { 2 } else if own == rival { 1 } else { 0 }
}

// Returns each hotel's half points, in the order of `figures`.
pub fn award(better: Direction, figures: [Figure?]) -> List<Int> {
  claim result.size == figures.size
  claim every i, own in figures { result[i] == place_worth(better, own, figures) }

  // Every measure hands out the same total, which is 1 + 2 + … points, up to the number of hotels.
  claim result.sum() == figures.size * (figures.size + 1)

  claim every i in 0..figures.size {
    every j in 0..figures.size {
      match (figures[i], figures[j]) {
        (some(a), some(b)) if a == b => result[i] == result[j]
        (some(a), some(b)) => (result[i] > result[j]) == ((a > b) == (better is :higher))
        (some(_), none) => result[i] > result[j]
        (none, some(_)) => result[i] < result[j]
        (none, none) => result[i] == result[j]
      }
    }
  }

  proof total_is_fixed(better, figures)
  prove every own in figures {
    half_points(better, own, figures) - 1 == place_worth(better, own, figures)
  }

  prove every a in figures {
    every b in figures {
      if beats(better, a, b) {
        half_points(better, a, figures) > half_points(better, b, figures)
      }
    }
  } by {
    higher_earns_more(better, a, b, figures)
  }

  // A hotel is among `figures` itself, and mustn't earn a half for that tie.
  figures.map(own => half_points(better, own, figures) - 1)
}

// The average, in halves, of the places that are taken by the hotels which have this figure.
pub spec fn place_worth(better: Direction, own: Figure?, figures: [Figure?]) -> Int {
  2 * figures.count(it => beats(better, own, it)) + figures.count(it => it == own) + 1
}

// Last place is worth 1 point, the next 2, and so on. This adds up `count` places, in halves.
spec fn halves_for_places(below: Int, count: Int) -> Int {
  if count <= 0 { 0 } else { halves_for_places(below, count - 1) + 2 * (below + count) }
}

// Between them, hotels that tie earn just what their places are worth. For a hotel that ties with
// nobody, this says that it earns the points for its place, however large its lead.
pub proof fn ties_split_their_places(better: Direction, figures: [Figure?], at: Size) {
  require at < figures.size

  spec tied = figures.count(it => it == figures[at])
  spec below = figures.count(it => beats(better, figures[at], it))
  claim award(better, figures)[at] * tied == halves_for_places(below, tied)

  places_add_up(below, tied)
}

// ## Lemmas

proof fn places_add_up(below: Int, count: Int) {
  require count >= 0
  claim halves_for_places(below, count) == (2 * below + count + 1) * count

  if count > 0 { places_add_up(below, count - 1) }
}

pub proof fn counts_wins_and_ties(better: Direction, own: Figure?, rivals: [Figure?]) {
  claim half_points(better, own, rivals)
    == 2 + 2 * rivals.count(it => beats(better, own, it)) + rivals.count(it => it == own)

  if rivals.size > 0 { counts_wins_and_ties(better, own, rivals[..rivals.size - 1]) }
}

pub proof fn higher_earns_more(better: Direction, high: Figure?, low: Figure?, rivals: [Figure?]) {
  spec gain = half_points(better, high, rivals) - half_points(better, low, rivals)
  claim if beats(better, high, low) { gain >= 0 }
  claim if beats(better, high, low)
      and rivals.any(it => not beats(better, it, high) and not beats(better, low, it)) {
    gain > 0
  }

  if rivals.size > 0 {
    higher_earns_more(better, high, low, rivals[..rivals.size - 1])
  }
}

// Each pair of hotels shares one point, whichever of them is ahead.
proof fn pairs_share_a_point(better: Direction, own: Figure?, rivals: [Figure?]) {
  claim rivals.sum(it => halves_against(better, own, it))
      + rivals.sum(it => halves_against(better, it, own))
    == 2 * rivals.size

  if rivals.size > 0 { pairs_share_a_point(better, own, rivals[..rivals.size - 1]) }
}

proof fn won_and_lost_add_up(better: Direction, hotels: [Figure?], rivals: [Figure?]) {
  spec won = hotels.sum(own => rivals.sum(it => halves_against(better, own, it)))
  spec lost = hotels.sum(own => rivals.sum(it => halves_against(better, it, own)))
  claim won + lost == 2 * rivals.size * hotels.size
  claim hotels.sum(own => half_points(better, own, rivals) - 1) == won + hotels.size

  if hotels.size > 0 {
    won_and_lost_add_up(better, hotels[..hotels.size - 1], rivals)
    pairs_share_a_point(better, hotels[hotels.size - 1], rivals)
  }
}

proof fn total_is_fixed(better: Direction, figures: [Figure?]) {
  claim figures.sum(own => half_points(better, own, figures) - 1)
    == figures.size * (figures.size + 1)

  won_and_lost_add_up(better, figures, figures)
  sum_by_rows_or_columns(
    figures,
    figures,
    (own, rival) => halves_against(better, own, rival),
    own => figures.sum(it => halves_against(better, own, it)),
    own => figures.sum(it => halves_against(better, it, own)),
  )
}

pub proof fn places_total_is_fixed(better: Direction, figures: [Figure?]) {
  claim figures.sum(own => place_worth(better, own, figures)) == figures.size * (figures.size + 1)

  total_is_fixed(better, figures)
  prove every own in figures {
    half_points(better, own, figures) - 1 == place_worth(better, own, figures)
  }
}
