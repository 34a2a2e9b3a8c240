fn split_of(shares: List<Int>, locked: [Int] = []) -> Split {
  Split { shares, locked: List.filled_by(part_count, part => locked.has(part)) }
}

const uneven: List<Int> = [200, 400, 100, 100, 50, 50, 100]

test "the others give way in proportion" {
  expect split_of(uneven).moved(0, 600).shares == [600, 200, 50, 50, 25, 25, 50]
  expect split_of(uneven).moved(0, 0).shares == [0, 500, 125, 125, 63, 62, 125]
}

test "a locked share stays, and limits what another can have" {
  split = split_of(uneven, locked: [1, reserve])
  expect split.moved(0, 350).shares == [350, 400, 50, 50, 25, 25, 100]
  expect split.moved(0, 900).shares == [500, 400, 0, 0, 0, 0, 100]
  expect split.moved(1, 100) == split
}

test "the last unlocked share can't move" {
  split = split_of(uneven, locked: [1, 2, 3, 4, 5, 6])
  expect not split.can_move(0)
  expect split.moved(0, 100) == split
}

test "shares that are all zero take equal parts of what's given up" {
  expect split_of([1000, 0, 0, 0, 0, 0, 0]).moved(0, 400).shares
    == [400, 100, 100, 100, 100, 100, 100]
}

test "evening leaves the reserve and the locked shares alone" {
  expect split_of(uneven).evened().shares == [150, 150, 150, 150, 150, 150, 100]
  expect split_of(uneven, locked: [1]).evened().shares == [100, 400, 100, 100, 100, 100, 100]
  expect split_of(uneven, locked: [0, 1, 2, 3, 4, 5]).evened().shares == uneven
}

test "any run of moves and locks keeps the total" (moves: List<(Part, Int, Bool)>) {
  var split = split_of(uneven)
  for (part, wanted, is_locked) in moves {
    split = split.moved(part, wanted % 1200)
    split.set_locked(part, is_locked)
    expect split.shares.sum() == 1000 and split.evened().shares.sum() == 1000
  }
}

test "a saved split that doesn't total one hundred is refused" {
  saved = json.encode(split_of(uneven))
  expect json.try_decode<Split>(saved) == split_of(uneven)
  expect json.try_decode<Split>(saved.replace("400", "401")) is none
}

test "no step of a slider gives another part more" {
  split = split_of([300, 300, 40, 60, 170, 80, 50])
  part = each(0..part_count)
  expect split.moved(part, split.shares[part]) == split
  for share in 0..whole {
    (before, after) = (split.moved(part, share), split.moved(part, share + 1))
    expect part_count.all_below(
      other => other == part or after.shares[other] <= before.shares[other]
    )
  }
}

test "rounding can take a share nearly a quarter of a percent from its proportion" {
  // The reserve's exact part is 487.55.
  expect split_of([0, 1, 1, 1, 1, 1, 995]).moved(0, 510).shares == [510, 0, 0, 0, 0, 0, 490]
}
