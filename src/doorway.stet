// A door in a scene: its poses, and which of them it's in.

import ./contradiction { Contradiction }
import ./damage { Damage }
import ./geometry { Point, Rect }
import ./ink { Ink }
import ./location { Door, DoorState, Owner, Patch, Pose }
import ./mask { Span, has, is_ordered }
import ./occluders { Occluders }
import ./picture { Color, Picture }
import ./sprite { Sprite, SpriteInk }

// The poses run from shut to open.
pub data Doorway { poses: List<ReadyPose>, current: Size = 0 }

// `outlines` has the numbers of its outlines in the scene's `Occluders`.
pub data ReadyPose { patch: ReadyPatch?, outlines: List<Int> }

pub type ReadyPatch { sprite: Sprite, at: Point, spans: List<Span> }

// Whether the outlines that stand are the fixed ones, and those of the pose that each door is in.
pub spec fn agree(doorways: Map<Text, Doorway>, occluders: Occluders) -> Bool {
  (every name, doorway in doorways { doorway.owns(name, occluders) })
    and every number, occluder in occluders.all {
      match occluder.outline.owner {
        none => occluder.is_standing
        some(owner) => doorways.get(owner.door) is some(doorway)
          and doorway.lists(number)
          and occluder.is_standing == (owner.pose == doorway.state())
      }
    }
}

// Whether each pose lists only outlines of its own.
spec fn Doorway.owns(self, name: Str, occluders: Occluders) -> Bool {
  @poses.size >= 2 and every position, pose in @poses {
    pose.is_owned_by(name, state_at(position, @poses.size), occluders)
  }
}

spec fn ReadyPose.is_owned_by(self, door: Str, state: DoorState, occluders: Occluders) -> Bool {
  every number in @outlines {
    0 <= number < occluders.all.size
      and occluders.all[number].outline.owner is some(owner)
      and owner.door == door
      and owner.pose == state
  }
}

spec fn Doorway.lists(self, number: Int) -> Bool { @poses.any(pose => pose.outlines.has(number)) }

// Adds the outlines of all the poses to `occluders`. The door starts shut.
pub fn Doorway.new(
  name: Str,
  door: Door,
  edit occluders: Occluders,
  edit found: List<Contradiction>,
) -> Doorway {
  claim result.current == 0 and result.owns(name, occluders) and result.fits(occluders.clip)
  claim occluders.clip == old occluders.clip and (old occluders.all).is_prefix_of(occluders.all)
  claim every number in old occluders.all.size..occluders.all.size {
    occluders.all[number].outline.owner is some(owner)
      and owner.door == name
      and result.lists(number)
      and occluders.all[number].is_standing == (owner.pose is :shut)
  }

  var poses = List<ReadyPose>()
  all = [door.shut] + door.swinging + [door.open]
  for position, pose in all {
    invariant poses.size == position and Doorway { poses }.fits(occluders.clip)

    // Each outline that has been added is in just the pose that owns it.
    invariant every at, ready in poses {
      ready.is_owned_by(name, state_at(at, all.size), occluders)
    }

    // None is left out, and just those of the shut pose stand.
    invariant every number in old occluders.all.size..occluders.all.size {
      Doorway { poses }.lists(number)
        and occluders.all[number].is_standing
          == (occluders.all[number].outline.owner?.pose == :shut)
    }

    owner = Owner { door: name, pose: state_at(position, all.size) }
    poses.push(ReadyPose(pose, owner, edit occluders, edit found))
  }

  Doorway { poses }
}

fn ReadyPose.new(
  pose: Pose,
  owner: Owner,
  edit occluders: Occluders,
  edit found: List<Contradiction>,
) -> ReadyPose {
  claim result.is_owned_by(owner.door, owner.pose, occluders)
  claim if result.patch is some(patch) { patch.fits(occluders.clip) }
  claim occluders.clip == old occluders.clip and (old occluders.all).is_prefix_of(occluders.all)
  claim every number in old occluders.all.size..occluders.all.size {
    result.outlines.has(number) and occluders.all[number].is_standing == (owner.pose is :shut)
  }

  outlines = pose.outlines.filter_map(outline => occluders.add(outline, owner, edit found))
  ReadyPose { patch: pose.patch.map(patch => ReadyPatch(patch, occluders.clip)), outlines }
}

pub fn Doorway.state(self) -> DoorState { state_at(@current, @poses.size) }

// Names the pose at this position, in a door that has `count` of them.
fn state_at(position: Size, count: Size) -> DoorState {
  if position == 0 {
    :shut
  } else if position == count - 1 {
    :open
  } else {
    :swinging(position - 1)
  }
}

pub spec fn Doorway.has_pose(self, state: DoorState) -> Bool {
  if state is :swinging(step) { 0 <= step < @poses.size - 2 } else { true }
}

// Returns the position in `poses`, or none if the door has no such pose.
pub fn Doorway.find(self, state: DoorState) -> Size? {
  match state {
    :shut => 0
    :swinging(step) => if 0 <= step < @poses.size - 2 { step + 1 } else { none }
    :open => @poses.size - 1
  }
}

pub fn Doorway.draw(self, damage: Damage, edit frame: Picture) {
  proved require @fits(frame.bounds()) and damage.bounds == frame.bounds()
  claim frame.bounds() == old frame.bounds()
  claim every x: Int, y: Int {
    frame.at(x, y)
      == if damage.has(x, y) { @paint(x, y, (old frame).at(x, y)) } else { (old frame).at(x, y) }
  }

  patch = @poses[@current].patch else return
  ink = SpriteInk { sprite: patch.sprite, feet: patch.at }
  ink.redraw(patch.spans, patch.bounds(), :in_view, damage, edit frame)
}

pub fn Doorway.is_solid(self, pixel: Point) -> Bool {
  claim result == @has_solid(pixel)

  @poses[@current].patch is some(patch) and patch.sprite.is_solid(patch.at, pixel.x, pixel.y)
}

pub spec fn Doorway.has_solid(self, pixel: Point) -> Bool {
  @poses.get(@current)?.patch is some(patch) and patch.sprite.has_solid(patch.at, pixel.x, pixel.y)
}

// What the door's patch turns `under` into at (x, y).
pub spec fn Doorway.paint(self, x: Int, y: Int, under: Color) -> Color {
  if @poses.get(@current)?.patch is some(patch) and patch.sprite.covers(patch.at, x, y) {
    SpriteInk { sprite: patch.sprite, feet: patch.at }.paint(:in_view, x, y, under)
  } else {
    under
  }
}

pub fn ReadyPose.mark_patch(self, edit damage: Damage) {
  claim damage.includes(old damage) and @is_patch_marked(damage)

  if @patch is some(patch) { damage.add(patch.bounds()) }
}

pub spec fn ReadyPose.is_patch_marked(self, damage: Damage) -> Bool {
  if @patch is some(patch) { damage.covers(patch.bounds()) }
}

// Whether each patch's spans are its pixels inside `clip`.
pub spec fn Doorway.fits(self, clip: Rect) -> Bool {
  every pose in @poses {
    if pose.patch is some(patch) { patch.fits(clip) }
  }
}

spec fn ReadyPatch.fits(self, clip: Rect) -> Bool {
  is_ordered(@spans) and every y: Int, x: Int {
    has(@spans, y, x) == (clip.has(x, y) and @sprite.covers(@at, x, y))
  }
}

fn ReadyPatch.new(patch: Patch, clip: Rect) -> ReadyPatch {
  claim result.fits(clip)

  sprite = Sprite(patch.picture, Point { x: 0, y: 0 })
  spans = sprite.place(patch.at, clip)
  ReadyPatch { sprite, at: patch.at, spans }
}

fn ReadyPatch.bounds(self) -> Rect { @sprite.bounds_at(@at) }
