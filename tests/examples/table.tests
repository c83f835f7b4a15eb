// Examples of reading, copying, comparing and saving a table.
import bytes
import json
import /movenow { Distance, Learned, Move, World }
import ../helpers/tables { finish_pass, in_mid_pass, load }
import ../helpers/worlds { one_way, row }

test "an estimate is the world's guess until something is learned" {
  world = one_way([], goals: [], guesses: [4, 5, 6])
  expect Learned<Int>.new().estimate(world, 1) == :about(5)

  learned = load(`[[1,9],[2,null]]`)
  expect learned.estimate(world, 0) == :about(4)
  expect learned.estimate(world, 1) == :about(9)
  expect learned.estimate(world, 2) == :unreachable
}

test "a goal is no distance away, whatever the world guesses" {
  expect Learned<Int>.new().estimate(one_way([], goals: [0], guesses: [7]), 0) == :about(0)
}

test "a copy of a table is unchanged by what the original learns" {
  var learned = Learned<Int>.new()
  _ = learned.decide(row(9), 0, 1)
  earlier = learned
  _ = learned.decide(row(9), 0, 5)
  expect earlier.estimate(row(9), 0) == :about(1)
  expect learned.estimate(row(9), 0) == :about(5)
}

test "tables with different estimates aren't equal, and the order of entries doesn't count" {
  expect load(`[[0,1],[1,2]]`) == load(`[[1,2],[0,1]]`)
  expect load(`[[0,1],[1,2]]`) != load(each(`[[0,1]]`, `[[0,1],[1,3]]`, `[[0,1],[1,null]]`))
}

test "a table can be saved, and carries on where it left off" {
  world = one_way([(0, 1, 1), (0, 2, 2), (2, 3, 4)], goals: [3])
  var learned = Learned<Int>.new()
  _ = learned.decide(world, 0, 2)
  expect bytes.try_decode<Learned<Int>>(bytes.encode(learned)) == learned

  text = json.encode(learned)
  expect text == `[[0,2],[1,null]]`
  var loaded = json.decode<Learned<Int>>(text)
  expect loaded.decide(world, 0, 2) == learned.decide(world, 0, 2)
  expect loaded == learned
}

test "a saved table with a negative distance or a repeated state is refused" {
  text = each(`[[0,-1]]`, `[[0,2],[0,1]]`)
  expect json.try_decode<Learned<Int>>(text) is none
}

test "a table that's saved in the middle of a pass loads equal, and begins a pass afresh" {
  learned = in_mid_pass(each(1..=10))
  var loaded = load(json.encode(learned))
  expect loaded == learned
  expect finish_pass(edit loaded, row(4), 1) == [0, 1, 2]
  expect json.encode(loaded) == `[[0,3],[1,2],[2,1]]`
}

type House {}

House is World {
  State = Text

  fn moves(self, room: Text) -> List<Move<Text>> {
    if room == "hall" {
      [Move { to: "cellar", cost: 1 }, Move { to: "door", cost: 2 }]
    } else {
      []
    }
  }

  fn is_goal(self, room: Text) -> Bool { room == "door" }
  fn estimate(self, _room: Text) -> Distance { 0 }
}

test "a table of texts is saved with its states' names, and gives their distances" {
  var learned = Learned<Text>.new()
  _ = learned.decide(House {}, "hall", 8, 8)
  expect json.encode(learned) == `[["hall",2],["cellar",null]]`
  expect json.decode<Learned<Text>>(json.encode(learned)) == learned

  expect learned.estimate(House {}, "hall").distance() == 2
  expect learned.estimate(House {}, "cellar").distance() is none
  expect learned.estimate(House {}, "door").distance() == 0
}
