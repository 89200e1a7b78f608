// A location with characters in it, and the picture that they make.
//
// A change only marks the tiles that it affects. `draw` then builds those tiles again from the
// painting up, so nothing of an earlier frame is left in them.

part pointing
part proofs/calls, proofs/changes, proofs/one_answer, proofs/pointing, proofs/rims, proofs/secrecy

import idmap { Id, IdMap }
import ./character { Character, Exposure }
import ./contradiction { Contradiction, Contradictions }
import ./crossing
import ./damage { Damage, parts_at }
import ./doorway { Doorway, agree }
import ./figure { Figure, stays_cut }
import ./geometry { Point, Rect }
import ./location { DoorState, Location }
import ./occluders { Occluder, Occluders }
import ./picture { Color, Picture }
import ./repaint { repaint }
import ./view {
  View, are_distinct, are_doors_marked, are_figures_marked, is_nearer, unmarked_is_same,
}

pub type Scene {
  // As of the last call of `draw`.
  pub readonly picture: Picture,
  painting: Picture,
  occluders: Occluders,
  doorways: Map<Text, Doorway>,
  damage: Damage,
  figures: IdMap<Figure> = IdMap(),
  added: Int = 0,
  // What the last call of `draw` drew.
  last_view: ProofOnly<View>,
}
  // Outside the damaged tiles, that's still in the picture.
  claim every x: Int, y: Int {
    if @picture.bounds().has(x, y) and not @damage.has(x, y) {
      @picture.at(x, y) == @last_view.color(x, y)
    }
  }
  claim @last_view.painting == @painting and @last_view.occluders.clip == @occluders.clip
  claim are_distinct(@last_view.figures) and are_cut(@last_view.figures, @last_view.occluders)
  // Every change since then has marked the tiles that it affects.
  claim are_figures_marked(@last_view.figures, @figures.values, @damage)
  claim are_doors_marked(@last_view.doorways, @doorways.values(), @damage)
  // What's kept about the figures and the doors is up to date.
  claim are_cut(@figures.values, @occluders) and agree(@doorways, @occluders)
  claim every _, doorway in @doorways { doorway.fits(@painting.bounds()) }
  claim are_distinct(@figures.values) and every figure in @figures.values { figure.serial < @added }
  claim @occluders.clip == @painting.bounds()
    and @damage.bounds == @painting.bounds()
    and @picture.bounds() == @painting.bounds()

// Use it only with the scene that it came from.
pub type CharacterId { id: Id<Figure> }

pub CharacterId is Equal

// The character has been removed.
pub data NoSuchCharacter {}

NoSuchCharacter is Shown {
  fn text(self) -> Text { "that character isn't in the scene" }
}

pub type DoorError = no_such_door(name: Text) | no_such_pose(name: Text, state: DoorState)

DoorError is Shown {
  fn text(self) -> Text {
    match self {
      :no_such_door(name) => "there's no door named {name}"
      :no_such_pose(name, state) => "the door {name} has no pose {state}"
    }
  }
}

// Fails with everything that's wrong with the location's baselines, if anything is.
pub fn Scene.new(take location: Location) -> Scene fails Contradictions {
  (scene, found) = Scene.despite_contradictions(take location)
  if not found.is_empty() { fail Contradictions { found } }
  scene
}

// For an editor, which has to show a location that isn't finished. An outline whose baseline is
// missing or doubles back hides nobody, and the others follow the usual rule.
pub fn Scene.despite_contradictions(take location: Location) -> (Scene, List<Contradiction>) {
  whole = location.painting.bounds()
  var occluders = Occluders(whole), doorways = Map<Text, Doorway>(), found = List<Contradiction>()
  for outline in location.outlines { _ = occluders.add(outline, none, edit found) }
  for name, door in location.doors {
    invariant agree(doorways, occluders) and occluders.clip == whole
    invariant every other, _ in doorways { not _rest.has(other) }
    invariant every _, doorway in doorways { doorway.fits(whole) }

    doorways[name] = Doorway(name, door, edit occluders, edit found)
  }

  found.append(crossing.find_all(occluders))

  picture = copy location.painting
  var damage = Damage(whole)
  damage.add(whole)
  last_view: ProofOnly<View> = proof_only(
    View { painting: location.painting, doorways: doorways.values(), occluders, figures: [] }
  )
  (
    Scene { picture, painting: take location.painting, occluders, doorways, damage, last_view },
    found,
  )
}

pub fn Scene.add(edit self, take character: Character) -> CharacterId {
  claim (old self).character(result) is none and @character(result) == character
  claim @rim(result) is none
  claim @only_changed(old self, result)

  // It's on top in a tie.
  claim every figure in old @figures.values {
    @serial(result) is some(serial) and serial > figure.serial
  }

  @added += 1
  CharacterId { id: @figures.add(Figure { character, serial: @added - 1 }) }
}

pub fn Scene.character(self, who: CharacterId) -> read Character? {
  @figures.get(who.id)?.character
}

pub fn Scene.move(edit self, who: CharacterId, feet: Point) fails NoSuchCharacter {
  claim fails == ((old self).character(who) is none)
  claim if (old self).character(who) is some(was) {
    @character(who) == Character { ..was, feet }
  } else {
    @character(who) is none
  }

  claim @only_changed(old self, who) and @serial(who) == (old self).serial(who)
  claim @rim(who) == (old self).rim(who)

  edit figure = @figures.get(who.id) else fail NoSuchCharacter {}
  if figure.character.feet == feet { return }
  erase(edit figure, edit @damage)
  figure.character.feet = feet
}

// Changes anything about a character, such as its sprite for the next step of a walk.
pub fn Scene.replace(edit self, who: CharacterId, take character: Character) fails NoSuchCharacter {
  claim fails == ((old self).character(who) is none)
  claim if succeeds { @character(who) == character } else { @character(who) is none }
  claim @only_changed(old self, who) and @serial(who) == (old self).serial(who)
  claim @rim(who) == (old self).rim(who)

  edit figure = @figures.get(who.id) else fail NoSuchCharacter {}
  erase(edit figure, edit @damage)
  figure.character = character
}

// Gives a character a rim or changes its color, or with none takes it off. A rim is opaque,
// whatever its color's alpha, and stays when the character is moved or replaced.
pub fn Scene.set_rim(edit self, who: CharacterId, color: Color?) fails NoSuchCharacter {
  claim fails == ((old self).character(who) is none)
  claim if succeeds { @rim(who) == color }
  claim @differs_by_rim(old self, who)

  edit figure = @figures.get(who.id) else fail NoSuchCharacter {}
  if figure.rim == color { return }
  erase(edit figure, edit @damage)
  figure.rim = color
}

pub fn Scene.remove(edit self, who: CharacterId) fails NoSuchCharacter {
  claim fails == ((old self).character(who) is none)
  claim @character(who) is none and @only_changed(old self, who)

  var figure = @figures.remove(who.id) else fail NoSuchCharacter {}
  proof others_remain(old @figures, @figures, who.id)
  erase(edit figure, edit @damage)
}

pub fn Scene.door(self, name: Str) -> DoorState? { @doorways.get(name)?.state }

pub fn Scene.set_door(edit self, name: Str, state: DoorState) fails DoorError {
  claim succeeds == ((old @doorways).get(name) is some(doorway) and doorway.has_pose(state))
  claim if succeeds { @door(name) == state } else { identical(self, old self) }
  claim every other: Text { other == name or @door(other) == (old self).door(other) }
  claim @has_same_tracing(old self) and every who: CharacterId { @is_unchanged(old self, who) }

  edit doorway = @doorways.get(name) else fail :no_such_door(name)
  next = doorway.poses.get(state) else fail :no_such_pose(name, state)
  if state == doorway.state { return }

  present = doorway.present_pose()
  present.mark_patch(edit @damage)
  next.mark_patch(edit @damage)
  set_standing(present.outlines, false, edit @occluders, edit @figures, edit @damage)
  spec down = @occluders
  spec door = doorway
  set_standing(next.outlines, true, edit @occluders, edit @figures, edit @damage)
  doorway.state = state
  proof still_agree(old @doorways, @doorways, name, door, state, old @occluders, down, @occluders)
  proof doors_stay_marked(
    @last_view.doorways,
    old @doorways,
    @doorways,
    name,
    door,
    state,
    old @damage,
    @damage,
  )
}

// Brings `picture` up to date. It returns the areas that it drew, which don't overlap, so that a
// game can send just those to the screen. The first call draws all of the picture.
pub fn Scene.draw(edit self) -> ignorable List<Rect> {
  // Whatever came before, it's exactly the picture that a fresh draw would give.
  claim every x: Int, y: Int {
    if @picture.bounds().has(x, y) { @picture.at(x, y) == @view().color(x, y) }
  }

  // A game that copies just those areas to the screen stays inside the picture, and misses nothing.
  claim every area in result { area.is_part_of(@picture.bounds()) }
  claim every x: Int, y: Int {
    parts_at(result, x, y) == 1
      or (parts_at(result, x, y) == 0 and @picture.at(x, y) == (old @picture).at(x, y))
  }

  claim @has_same_scenery(old self) and every who: CharacterId { @is_unchanged(old self, who) }

  @cut_stale_figures()
  spec now = @view()

  // The next step takes a long search unless what its lemma requires is proved first.
  proof {
    prove are_doors_marked(@last_view.doorways, now.doorways, @damage)
    prove are_figures_marked(@last_view.figures, now.figures, @damage)
    prove every figure in @last_view.figures { figure.is_cut_by(@last_view.occluders) }
    prove every figure in now.figures { not figure.is_stale and figure.is_cut_by(now.occluders) }
  }

  // Outside the damaged tiles, the last view looks the same as this one.
  prove every x: Int, y: Int {
    if @damage.bounds.has(x, y) and not @damage.has(x, y) {
      @last_view.color(x, y) == now.color(x, y)
    }
  } by {
    unmarked_is_same(@last_view, now, @damage, x, y)
  }

  areas = repaint(@painting, @doorways, @figures.values, proof_only(now), @damage, edit @picture)

  // The damaged pixels are now right too.
  prove every x: Int, y: Int {
    if @picture.bounds().has(x, y) { @picture.at(x, y) == now.color(x, y) }
  }

  @damage.clear()
  @last_view = proof_only(now)
  areas
}

fn Scene.cut_stale_figures(edit self) {
  claim every figure in @figures.values { not figure.is_stale }
  claim @picture == old @picture
  claim @has_same_scenery(old self) and every who: CharacterId { @is_unchanged(old self, who) }

  @figures.each((_, edit figure) => if figure.is_stale {
    figure.cut(@occluders)
    @damage.add(figure.bounds())
  })
}

// Puts outlines up or takes them down, and erases whoever is near them.
fn set_standing(
  numbers: [Int],
  is_standing: Bool,
  edit occluders: Occluders,
  edit figures: IdMap<Figure>,
  edit damage: Damage,
) {
  proved require are_cut(figures.values, occluders)
  claim are_cut(figures.values, occluders)
  claim are_erased(old figures.values, figures.values, damage) and damage.includes(old damage)
  claim occluders.is_after(old occluders, numbers, is_standing)
  claim every id: Id<Figure> { is_same(figures.get(id), (old figures).get(id)) }

  for done, number in numbers {
    invariant are_cut(figures.values, occluders)

    // Only the outlines that are done have changed.
    invariant occluders.is_after(old occluders, numbers[..done], is_standing)

    // Every id still has its character and its rim.
    invariant every other: Id<Figure> { is_same(figures.get(other), (old figures).get(other)) }

    // Whoever has gone stale has had their tiles marked.
    invariant are_erased(old figures.values, figures.values, damage) and damage.includes(old damage)

    area = occluders.all[number].mask.bounds
    figures.each((_, edit figure) => if figure.bounds().overlaps(area) {
      erase(edit figure, edit damage)
    })

    prove every figure in figures.values { figure.is_stale or not figure.bounds().overlaps(area) }
    spec before = occluders
    occluders.set_standing(number, is_standing)
    prove every figure in figures.values { figure.is_stale or figure.is_cut_by(occluders) } by {
      if not figure.is_stale { stays_cut(figure, before, occluders) }
    }
  }
}

// This has to come before a change to the character or its rim. A stale figure has been erased
// already, or was never drawn.
fn erase(edit figure: Figure, edit damage: Damage) {
  claim figure == Figure { ..old figure, is_stale: true }
  claim damage.includes(old damage)
    and ((old figure).is_stale or damage.covers((old figure).bounds()))

  if not figure.is_stale { damage.add(figure.bounds()) }
  figure.is_stale = true
}
