// Why a scene's claims still hold after a change.

part of scene

// Whether each figure's spans are right for the scenery, or else are marked to be worked out again.
spec fn are_cut(figures: [Figure], occluders: Occluders) -> Bool {
  every figure in figures { figure.is_stale or figure.is_cut_by(occluders) }
}

// Whether each figure is as it was, or has been erased.
spec fn are_erased(before: [Figure], now: [Figure], damage: Damage) -> Bool {
  now.size == before.size and every i, was in before {
    now[i] == was or (now[i] == Figure { ..was, is_stale: true } and damage.covers(was.bounds()))
  }
}

// What a removal does to the ids, it does to the list of figures too.
proof fn others_remain(before: IdMap<Figure>, now: IdMap<Figure>, id: Id<Figure>) {
  require before.has(id), not now.has(id), are_distinct(before.values)
  require every other: Id<Figure> { other == id or identical(now.get(other), before.get(other)) }
  claim are_distinct(now.values)
  claim every figure in now.values { before.values.has(figure) }
  claim every figure in before.values { before.get(id) == figure or now.values.has(figure) }

  prove every at in 0..now.values.size { before.get(now.id_at(at)) == now.values[at] }
  prove every at in 0..before.values.size { before.get(before.id_at(at)) == before.values[at] }
}

// Whether `now` is `before`, except that the door `name` is in the pose `next`.
spec fn has_swung(
  before: Map<Text, Doorway>,
  now: Map<Text, Doorway>,
  name: Str,
  next: DoorState,
) -> Bool {
  now.size == before.size and every at in 0..now.size {
    now.key_at(at) == before.key_at(at)
      and now.value_at(at).poses == before.value_at(at).poses
      and now.value_at(at).state
        == if now.key_at(at) == name { next } else { before.value_at(at).state }
  }
}

// A door's outlines went from `up` to `down` as its old pose was taken down, and then to `swung`.
proof fn still_agree(
  before: Map<Text, Doorway>,
  now: Map<Text, Doorway>,
  name: Str,
  door: Doorway,
  next: DoorState,
  up: Occluders,
  down: Occluders,
  swung: Occluders,
) {
  require agree(before, up), has_swung(before, now, name, next), before.get(name) == door
  require door.poses.get(door.state) is some(pose) and down.is_after(up, pose.outlines, false)
  require door.poses.get(next) is some(pose) and swung.is_after(down, pose.outlines, true)
  claim agree(now, swung)

  prove every number, occluder in up.all {
    swung.all[number].outline.owner == occluder.outline.owner
  }

  prove every other: Text { now.get(other)?.poses == before.get(other)?.poses }
  prove every number, occluder in up.all {
    swung.all[number].is_standing
      == if occluder.outline.owner is some(owner) and owner.door == name {
        owner.pose == next
      } else {
        occluder.is_standing
      }
  }
}

// Outside the patches of its two poses, a door looks the same in both.
proof fn doors_stay_marked(
  last_drawn: [Doorway],
  before: Map<Text, Doorway>,
  now: Map<Text, Doorway>,
  name: Str,
  door: Doorway,
  next: DoorState,
  earlier: Damage,
  damage: Damage,
) {
  require are_doors_marked(last_drawn, before.values(), earlier), damage.includes(earlier)
  require has_swung(before, now, name, next), before.get(name) == door
  require door.poses.get(door.state) is some(pose) and pose.is_patch_marked(damage)
  require door.poses.get(next) is some(pose) and pose.is_patch_marked(damage)
  claim are_doors_marked(last_drawn, now.values(), damage)

  prove every x: Int, y: Int, under: Color {
    if damage.bounds.has(x, y) and not damage.has(x, y) {
      door.paint(x, y, under) == under
        and Doorway { ..door, state: next }.paint(x, y, under) == under
    }
  }

  prove every at in 0..now.size {
    now.values()[at] == before.values()[at]
      or (before.values()[at] == door and now.values()[at] == Doorway { ..door, state: next })
  }
}
