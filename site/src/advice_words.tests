import ../../share/measure { Definition, Direction, Figure, Measure }
import ../../share/standings { Contest, Entrant }

const possible: List<Figure> = [0, 1, 2]

test "advice says \"any figure\" just when every figure earns what it promises" {
  definition = Definition {
    name: "Stars",
    better: each(Direction.higher, Direction.lower),
    precision: :whole,
    highest: 2,
  }

  var contest = Contest { measures: [Measure { id: "stars", definition }], entrants: [] }
  for id in ["a", "b", "c"] {
    contest.entrants.push(Entrant { id, name: id, town: "Leeds", figures: Map() })
    if possible.get(each(0..=possible.size)) is some(figure) {
      contest = contest.with_figure(id, "stars", figure)
    }
  }

  totals = possible.map(it => contest.with_figure("a", "stars", it).standing_of("a").half_points)
  for chance in advice.chances(contest, contest.entrants[0]) {
    promised = contest.standing_of("a").half_points + chance.half_points_gained
    expect (describe_target(chance) == "any figure") == totals.all(it => it == promised)
  }
}
