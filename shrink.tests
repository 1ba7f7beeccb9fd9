fn needs_of(pairs: [(Int, Int)]) -> List<Need> {
  pairs.map(((least, most)) => Need { least, most })
}

test "with room to spare, each tab gets what it would like" {
  expect share(needs_of([(10, 50), (10, 90)]), 500).widths == [50, 90]
}

test "the widest tabs shrink first, and odd pixels go to the first of them" {
  expect share(needs_of([(10, 30), (10, 90), (10, 200)]), 151).widths == [30, 61, 60]
}

test "no tab goes below its least width" {
  expect share(needs_of([(40, 90), (10, 90)]), 60).widths == [40, 20]
  expect share(needs_of([(40, 90), (10, 90)]), -5).widths == [40, 10]
}

test "sharing matches taking one pixel at a time from the widest" (sizes: [(u8, u8)], room: u16) {
  needs = needs_of(sizes.first_items(12).map(((a, b)) => (Int(min(a, b)), Int(max(a, b)))))
  limit = Int(room) % (needs.sum(need => Int(need.most)) + 10)

  var widths = needs.map(need => Int(need.most))
  while widths.sum() > limit {
    var widest: Int? = none
    for at, width in widths {
      if width > needs[at].least and width >= widths[widest else at] { widest = at }
    }

    widths[widest else break] -= 1
  }

  expect share(needs, limit).widths.map(width => Int(width)) == widths
}
