// A door in a scene: its poses, and which of them it's in.

import ./contradiction { Contradiction }
import ./damage { Damage }
import ./geometry { Point, Rect }
import ./ink { Ink }
import ./location { Door, DoorState, Owner, Patch, Pose }
import ./mask { Span, has, is_ordered }
import ./occluders { Occluders }
import ./picture { Color, Picture }
import ./sprite { Sprite, SpriteInk }

pub data Doorway { poses: ReadyPoses, state: DoorState = :shut }

// These are laid out as in the modder's `Door`.
pub data ReadyPoses { shut: ReadyPose, swinging: List<ReadyPose>, open: ReadyPose }

// `outlines` has the numbers of its outlines in the scene's `Occluders`.
pub data ReadyPose { patch: ReadyPatch?, outlines: List<Int> }

pub type ReadyPatch { sprite: Sprite, at: Point, spans: List<Span> }

// Whether the outlines that stand are the fixed ones, and those of the pose that each door is in.
pub spec fn agree(doorways: Map<Text, Doorway>, occluders: Occluders) -> Bool {
  (every name, doorway in doorways { doorway.owns(name, occluders) })
    and every number, occluder in occluders.all {
      match occluder.outline.owner {
        none => occluder.is_standing
        some(owner) => doorways.get(owner.door) is some(doorway)
          and doorway.lists(owner.pose, number)
          and occluder.is_standing == (owner.pose == doorway.state)
      }
    }
}

// Whether each pose lists only outlines of its own.
spec fn Doorway.owns(self, name: Str, occluders: Occluders) -> Bool {
  every state: DoorState {
    if @poses.get(state) is some(pose) { pose.is_owned_by(name, state, occluders) }
  }
}

spec fn ReadyPose.is_owned_by(self, door: Str, state: DoorState, occluders: Occluders) -> Bool {
  every number in @outlines {
    0 <= number < occluders.all.size
      and occluders.all[number].outline.owner is some(owner)
      and owner.door == door
      and owner.pose == state
  }
}

spec fn Doorway.lists(self, state: DoorState, number: Int) -> Bool {
  @poses.get(state) is some(pose) and pose.outlines.has(number)
}

// Adds the outlines of all the poses to `occluders`. The door starts shut.
pub fn Doorway.new(
  name: Str,
  door: Door,
  edit occluders: Occluders,
  edit found: List<Contradiction>,
) -> Doorway {
  claim result.state is :shut and result.owns(name, occluders) and result.fits(occluders.clip)
  claim occluders.clip == old occluders.clip and (old occluders.all).is_prefix_of(occluders.all)
  claim every number in old occluders.all.size..occluders.all.size {
    occluders.all[number].outline.owner is some(owner)
      and owner.door == name
      and result.lists(owner.pose, number)
      and occluders.all[number].is_standing == (owner.pose is :shut)
  }

  shut = ReadyPose(door.shut, Owner { door: name, pose: :shut }, edit occluders, edit found)

  spec with_shut = occluders.all
  var swinging = List<ReadyPose>()
  for step, pose in door.swinging {
    invariant swinging.size == step and with_shut.is_prefix_of(occluders.all)

    // Each pose that's done lists only outlines of its own.
    invariant every done, ready in swinging {
      ready.is_owned_by(name, :swinging(done), occluders) and ready.fits(occluders.clip)
    }

    // No outline is left out, and none of them stands.
    invariant every number in with_shut.size..occluders.all.size {
      not occluders.all[number].is_standing and swinging.any(ready => ready.outlines.has(number))
    }

    owner = Owner { door: name, pose: :swinging(step) }
    swinging.push(ReadyPose(pose, owner, edit occluders, edit found))
  }

  open = ReadyPose(door.open, Owner { door: name, pose: :open }, edit occluders, edit found)
  Doorway { poses: ReadyPoses { shut, swinging, open } }
}

fn ReadyPose.new(
  pose: Pose,
  owner: Owner,
  edit occluders: Occluders,
  edit found: List<Contradiction>,
) -> ReadyPose {
  claim result.is_owned_by(owner.door, owner.pose, occluders)
  claim result.fits(occluders.clip)
  claim occluders.clip == old occluders.clip and (old occluders.all).is_prefix_of(occluders.all)
  claim every number in old occluders.all.size..occluders.all.size {
    result.outlines.has(number) and occluders.all[number].is_standing == (owner.pose is :shut)
  }

  outlines = pose.outlines.filter_map(outline => occluders.add(outline, owner, edit found))
  ReadyPose { patch: pose.patch.map(patch => ReadyPatch(patch, occluders.clip)), outlines }
}

// Returns none if the door has no such pose.
pub fn ReadyPoses.get(self, state: DoorState) -> read ReadyPose? {
  match state {
    :shut => @shut
    :swinging(step) => @swinging.get(step)
    :open => @open
  }
}

pub spec fn Doorway.has_pose(self, state: DoorState) -> Bool {
  if state is :swinging(step) { 0 <= step < @poses.swinging.size }
}

pub fn Doorway.present_pose(self) -> read ReadyPose {
  @poses.get(@state) else panic("a door is only put in a pose that it has")
}

pub fn Doorway.draw(self, damage: Damage, edit frame: Picture) {
  proved require @fits(frame.bounds()) and damage.bounds == frame.bounds()
  claim frame.bounds() == old frame.bounds()
  claim every x: Int, y: Int {
    frame.at(x, y)
      == if damage.has(x, y) { @paint(x, y, (old frame).at(x, y)) } else { (old frame).at(x, y) }
  }

  patch = @present_pose().patch else return
  ink = SpriteInk { sprite: patch.sprite, feet: patch.at }
  ink.redraw(patch.spans, patch.bounds(), :in_view, damage, edit frame)
}

pub fn Doorway.is_solid(self, pixel: Point) -> Bool {
  claim result == @has_solid(pixel)

  @present_pose().patch is some(patch) and patch.sprite.is_solid(patch.at, pixel.x, pixel.y)
}

pub spec fn Doorway.has_solid(self, pixel: Point) -> Bool {
  @poses.get(@state)?.patch is some(patch) and patch.sprite.has_solid(patch.at, pixel.x, pixel.y)
}

// What the door's patch turns `under` into at (x, y).
pub spec fn Doorway.paint(self, x: Int, y: Int, under: Color) -> Color {
  if @poses.get(@state)?.patch is some(patch) and patch.sprite.covers(patch.at, x, y) {
    SpriteInk { sprite: patch.sprite, feet: patch.at }.paint(:in_view, x, y, under)
  } else {
    under
  }
}

pub fn ReadyPose.mark_patch(self, edit damage: Damage) {
  claim damage.includes(old damage) and @is_patch_marked(damage)

  if @patch is some(patch) { damage.add(patch.bounds()) }
}

pub spec fn ReadyPose.is_patch_marked(self, damage: Damage) -> Bool {
  if @patch is some(patch) { damage.covers(patch.bounds()) }
}

// Whether each patch's spans are its pixels inside `clip`.
pub spec fn Doorway.fits(self, clip: Rect) -> Bool {
  every state: DoorState {
    if @poses.get(state) is some(pose) { pose.fits(clip) }
  }
}

spec fn ReadyPose.fits(self, clip: Rect) -> Bool {
  if @patch is some(patch) { patch.fits(clip) }
}

spec fn ReadyPatch.fits(self, clip: Rect) -> Bool {
  is_ordered(@spans) and every y: Int, x: Int {
    has(@spans, y, x) == (clip.has(x, y) and @sprite.covers(@at, x, y))
  }
}

fn ReadyPatch.new(patch: Patch, clip: Rect) -> ReadyPatch {
  claim result.fits(clip)

  sprite = Sprite(patch.picture, Point { x: 0, y: 0 })
  spans = sprite.place(patch.at, clip)
  ReadyPatch { sprite, at: patch.at, spans }
}

fn ReadyPatch.bounds(self) -> Rect { @sprite.bounds_at(@at) }
