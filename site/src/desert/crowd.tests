import ./dice { Dice }

test "a crowd finds the same neighbors as a search of everyone" (seed: u32) {
  var dice = Dice(seed), crowd = Crowd(), found = List<Int>()
  places = List.filled_by(200, _ => dice.anywhere())
  for id, at in places { crowd.add(id, at) }
  center = dice.anywhere()
  radius = dice.between(0, 20)
  crowd.each_near(center, radius, member => found.push(member.id))
  expect found.sorted() == List
    .filled_by(200, id => id)
    .filter(id => (places[id] - center).length_squared() < radius * radius)
}
