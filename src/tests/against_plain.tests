// Series of commands, compared with the plain version of the spec in src/plain.tests.
import server/scenarios { power_loss }
import ../main { run_db, run_quietly, with_store }
import ../plain { PlainStore, Reading }

with scenarios

type Move = run(plain.Request) | power_cut
type Moves = List<Move> where it.size <= 25

fn check_against_plain(moves: [Move]) {
  var expected = PlainStore.new()
  for move in moves {
    match move {
      :run(request) =>
        expect run_quietly(request.arguments(), request.input()) == expected.run(request)
      :power_cut => {
        power_loss()
        _ = run_db("generations")  // The recovery may log what it did.
      }
    }

    for question in expected.questions() {
      expect run_quietly(question.arguments()) == expected.answer(question)
    }
  }
}

test "any series of commands agrees with a plain version" (moves: Moves) {
  set_time_limit(120s)
  with_store(() => check_against_plain(moves))
}

test "any series of commands agrees with a plain version, though the log keeps being compacted" (
  moves: Moves,
) {
  set_time_limit(120s)
  with_store(compaction_bytes: 1, () => check_against_plain(moves))
}

// From an empty store, most patterns and pins are refused for want of a generation or a device.
const settled_fleet: List<Move> = [
  :run(:approve(:px, [:low, :unset, :unset])),
  :run(:approve(:qx, [:unset, :high, :unset])),
  :run(:load([
    Reading { site: :dam, pump: :px, config: [:high, :high, :high] },
    Reading { site: :weir, pump: :px, config: [:low, :unset, :low] },
    Reading { site: :well, pump: :qx, config: [:low, :low, :low] },
  ])),
  :run(:protect(:px, [:from_ab])),
  :run(:pin(:dam, [:high, :low, :unset])),
]

test "any series of commands on a fleet with exceptions agrees with a plain version" (
  moves: Moves,
) {
  set_time_limit(120s)
  with_store(() => check_against_plain(settled_fleet + moves))
}

// Random series seldom retire all of a model's generations and then drop it.
test "any series of commands after a drop agrees with a plain version" (moves: Moves) {
  set_time_limit(120s)
  dropping: List<Move> = [:run(:retire(:px, 1)), :run(:drop(:px))]
  half = moves.size / 2
  series = settled_fleet + dropping + moves[..half] + [:run(:compact)] + moves[half..]
  with_store(() => check_against_plain(series))
}

// Random series seldom have many generations, or a load that mixes new, moved and settled devices.
test "a long series with a mixed load agrees with a plain version" {
  var moves = List<Move>()
  for a in [plain.Value.low, :high] {
    for b in plain.Value.all { moves.push(:run(:approve(:px, [a, b, :low]))) }
  }

  moves.append([
    :run(:report(Reading { site: :well, pump: :qx, config: [:low, :low, :low] })),
    :run(:report(Reading { site: :weir, pump: :px, config: [:unset, :unset, :unset] })),
    :run(:retire(:px, 2)),
    :run(:load([
      Reading { site: :dam, pump: :px, config: [:high, :high, :high] },
      Reading { site: :weir, pump: :px, config: [:high, :unset, :low] },
      Reading { site: :well, pump: :px, config: [:low, :low, :low] },
    ])),
    :run(:load([])),
    :run(:compact),
    :power_cut,
    :run(:approve(:px, [:low, :low, :low])),
  ])
  with_store(() => check_against_plain(moves))
}
