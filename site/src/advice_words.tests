import ../../share/measure { Definition, Direction, Figure, Measure }
import ../../share/standings { Contest, Entrant }

const possible: List<Figure> = [0, 1, 2]

test "advice says \"any figure\" just when every figure does what it promises" {
  definition = Definition {
    name: "Stars",
    better: each(Direction.higher, Direction.lower),
    precision: :whole,
    highest: 2,
  }

  var contest = Contest { measures: [Measure { id: "stars", definition }], entrants: [] }
  for id in ["a", "b", "c"] {
    contest.entrants.push(Entrant { id, name: id, town: "Leeds", figures: Map() })
    if possible.get(each(0..=possible.size)) is some(figure) {
      contest = contest.with_figure(id, "stars", figure)
    }
  }

  for chance in advice.chances(contest, contest.entrants[0]) {
    promised = contest.standing_of("a").half_points + chance.half_points_gained
    holds_for_all = possible.all(figure => {
      improved = contest.with_figure("a", "stars", figure)
      earned = improved.standing_of("a").half_points
      earned >= promised
        and chance.passed.all(id => earned > improved.standing_of(id).half_points)
        and chance.drawn_level_with.all(id => earned == improved.standing_of(id).half_points)
    })

    expect (describe_target(chance) == "any figure") == holds_for_all
  }
}
