// A door in a scene: its poses, and which of them it's in.

import ./contradiction { Contradiction }
import ./damage { Damage }
import ./geometry { Point, Rect }
import ./location { Door, Patch }
import ./mask { Span }
import ./occluders { Owner, Occluders, OccluderId }
import ./picture { Picture }
import ./sprite { Sprite }

// The number is a position in the door's `swinging` poses.
pub type DoorState = shut | swinging(Int) | open

// The poses run from shut to open.
pub data Doorway { poses: List<ReadyPose>, current: Int = 0 }

pub data ReadyPose { patch: ReadyPatch?, occluders: List<OccluderId> }

pub type ReadyPatch { sprite: Sprite, at: Point, spans: List<Span> }

// Adds the outlines of all the poses to `occluders`. The door starts shut.
pub fn Doorway.new(
  name: Str,
  door: Door,
  edit occluders: Occluders,
  edit found: List<Contradiction>,
) -> Doorway {
  var poses = List<ReadyPose>()
  for position, pose in [door.shut] + door.swinging + [door.open] {
    owner = Owner { door: name, pose: position }
    ids = pose.outlines.filter_map(outline => occluders.add(outline, owner, edit found))
    patch = pose.patch.map(patch => ReadyPatch(patch, occluders.clip))
    poses.push(ReadyPose { patch, occluders: ids })
  }

  Doorway { poses }
}

pub fn Doorway.state(self) -> DoorState {
  if @current == 0 {
    :shut
  } else if @current == @poses.size - 1 {
    :open
  } else {
    :swinging(@current - 1)
  }
}

// Returns the position in `poses`, or none if the door has no such pose.
pub fn Doorway.find(self, state: DoorState) -> Int? {
  match state {
    :shut => 0
    :swinging(step) => if 0 <= step < @poses.size - 2 { step + 1 } else { none }
    :open => @poses.size - 1
  }
}

pub fn Doorway.draw(self, damage: Damage, edit frame: Picture) {
  patch = @poses[@current].patch else return
  damage.each_part(
    patch.bounds(),
    part => patch.sprite.draw(patch.at, patch.spans, part, :solid, edit frame),
  )
}

fn ReadyPatch.new(patch: Patch, clip: Rect) -> ReadyPatch {
  sprite = Sprite(patch.picture, Point { x: 0, y: 0 })
  var spans = List<Span>()
  sprite.place(patch.at, clip, edit spans)
  ReadyPatch { sprite, at: patch.at, spans }
}

pub fn ReadyPatch.bounds(self) -> Rect { @sprite.bounds_at(@at) }
