fn deal_all(machines: Size, workers: Size, size: Size, limit: Size) -> List<List<Size>> {
  var dealer = Dealer(workers, size, limit)
  List.filled_by(machines, _ => dealer.deal([]))
}

fn largest_overlap(handfuls: [List<Size>]) -> Int {
  var largest = 0
  for i, a in handfuls {
    for b in handfuls[..i] { largest = max(largest, a.count(worker => b.has(worker))) }
  }

  largest
}

test "a handful has the right number of different workers, however few there are" {
  (workers, size) = each((2, 2), (3, 3), (4, 3), (9, 4))
  for handful in deal_all(30, workers, size, 1) {
    expect handful.size == size and Set.of(handful).size == size
    expect handful.all(worker => worker < workers)
  }
}

test "handfuls share nothing while there are unused workers" {
  expect largest_overlap(deal_all(10, 30, 3, 1)) == 0
}

test "handfuls stay within the limit until the workers are fairly full" {
  // No deal could fit more than 7, 60, 285 and 4,900 of these.
  expect largest_overlap(deal_all(5, 7, 3, 1)) == 1
  expect largest_overlap(deal_all(45, 20, 3, 1)) == 1
  expect largest_overlap(deal_all(170, 20, 4, 2)) == 2
  expect largest_overlap(deal_all(1_500, 50, 4, 2)) == 2
}

test "past the limit, handfuls still differ" { expect largest_overlap(deal_all(80, 10, 3, 1)) == 2 }

test "workers get about the same number of machines" {
  handfuls = deal_all(200, 40, 3, 1)
  for worker in 0..40 {
    expect 13 <= handfuls.count(handful => handful.has(worker)) <= 17
  }
}

test "a handful that lost a worker keeps the others, and avoids its neighbor's" {
  var dealer = Dealer(5, 3, 1)
  dealer.add([0, 2, 3])
  expect dealer.deal([0, 1]) == [0, 1, 4]
}
