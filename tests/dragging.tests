import scenery { Side }
import ./support/gateway { Gateway }
import ./support/yard { someone }

test "a drag doesn't find an enemy behind the gate until it opens" {
  var game = Gateway()
  orc = game.add(:enemy, 75, 95)
  expect game.drag((0, 0), (159, 159)) == []
  game.scene.set_door("gate", :open)
  expect game.drag((0, 0), (159, 159)) == [orc]
}

test "a drag needs one pixel that's in view, or one of a ghost's" {
  var game = Gateway()
  who = game.add(each(Side.enemy, Side.neutral), 108, 120)
  expect game.drag((110, 0), (159, 159)) == []
  expect game.drag((200, 200), (109, 120)) == [who]
  expect game.drag((200, 200), (109, 121)) == []

  game.scene.replace(who, someone(:party, 108, 120))
  expect game.drag((110, 0), (159, 159)) == [who]
}

test "a drag lists characters from the top down, and leaves out a faint one" {
  var game = Gateway()
  alpha: u8 = each(255, 128, 127)
  (hero, orc, monk) = game.add_three(alpha)
  if alpha == 127 {
    expect game.drag((40, 80), (40, 80)) == [orc, hero]
  } else {
    expect game.drag((40, 80), (40, 80)) == [monk, orc, hero]
  }
}

test "a ghost whose feet are nearer is listed before someone in view" {
  var game = Gateway()
  hero = game.add(:party, 118, 125)
  orc = game.add(:enemy, 40, 110)
  expect game.drag((0, 0), (159, 159)) == [hero, orc]
}

test "a drag may go anywhere, but only finds what's in the painting" {
  var game = Gateway()
  orc = game.add(:enemy, 0, 170)
  expect game.drag((-8, 131), (-1, 170)) == []
  expect game.drag((-100_000_000, 100_000_000), (100_000_000, -100_000_000)) == [orc]
}
