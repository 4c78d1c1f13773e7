import ./samples { puzzle_of, winter_puzzles }

expect [0, 1, 3, 4].map(count => grade_of(count)) == [:easy, :medium, :medium, :hard]

test "the grades share a page evenly, with the easiest first" {
  chosen = choose(grade_all(winter_puzzles()), Grade.all, 5)
  expect chosen.map(each => each.grade()) == [:easy, :easy, :medium, :medium, :hard]
}

test "a page with room for all has each puzzle of the wanted grade once" {
  all = grade_all(winter_puzzles())
  for grade in Grade.all {
    chosen = choose(all, [grade], 1000)
    expect chosen.size == all.count(each => each.grade() == grade)
    expect all.all(each => chosen.has(each) == (each.grade() == grade))
  }
}

test "sums with new words are preferred, and a missing grade leaves no gap" {
  all = [
    Graded { puzzle: puzzle_of("hail hail chill"), trial_count: 0, step_count: 9 },
    Graded { puzzle: puzzle_of("logs logs sleep"), trial_count: 0, step_count: 5 },
    Graded { puzzle: puzzle_of("logs logs sleet"), trial_count: 0, step_count: 5 },
  ]

  expect choose(all, Grade.all, 2) == [all[1], all[0]]
  expect choose(all, Grade.all, 3) == [all[1], all[2], all[0]]
  expect choose(all, [:hard], 3) == []
}

test "a sum of different words comes before a doubled word, unless it needs more trial" {
  doubled = Graded { puzzle: puzzle_of("tree tree storm"), trial_count: 1, step_count: 5 }
  varied = Graded { puzzle: puzzle_of("send more money"), trial_count: 1, step_count: 9 }
  expect choose([doubled, varied], Grade.all, 1) == [varied]
  expect choose([doubled, Graded { ..varied, trial_count: 2 }], Grade.all, 1) == [doubled]
}

type Trials = Int where 0 <= it <= 6
type Room = Int where 1 <= it <= 20

test "no grade gets two more places than another that has puzzles to spare" (
  counts: List<Trials>,
  room: Room,
) {
  puzzle = puzzle_of("aa b bcc")
  all = List.filled_by(counts.size, at => Graded {
    puzzle,
    trial_count: counts[at],
    step_count: at,
  })

  chosen = choose(all, Grade.all, room)
  expect chosen.size == min(room, all.size)
  for spare in all.filter(each => not chosen.has(each)) {
    peers = chosen.filter(each => each.grade() == spare.grade())
    expect peers.all(peer => peer.trial_count <= spare.trial_count)
    expect Grade.all.all(grade => chosen.count(each => each.grade() == grade) <= peers.size + 1)
  }
}
