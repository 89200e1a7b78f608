// The words in which a scene's calls claim what they change, and what they leave alone.

part of scene

// The scene as it stands, which is what the next draw has to give.
spec fn Scene.view(self) -> View {
  View {
    painting: @painting,
    doorways: @doorways.values(),
    occluders: @occluders,
    figures: @figures.values,
  }
}

spec fn Scene.serial(self, who: CharacterId) -> Int? { @figures.get(who.id)?.serial }

spec fn Scene.rim(self, who: CharacterId) -> Color? { (try @figures.get(who.id)).rim }

// Whether the scenery, and everyone but `who`, is as it was before.
spec fn Scene.only_changed(self, before: Scene, who: CharacterId) -> Bool {
  @has_same_scenery(before)
    and every other: CharacterId { other == who or @is_unchanged(before, other) }
}

// Whether nothing but the rim of `who` may have changed.
spec fn Scene.differs_by_rim(self, before: Scene, who: CharacterId) -> Bool {
  @only_changed(before, who)
    and @character(who) == before.character(who)
    and @serial(who) == before.serial(who)
}

spec fn Scene.has_same_scenery(self, before: Scene) -> Bool {
  @painting == before.painting
    and @occluders == before.occluders
    and identical(@doorways, before.doorways)
}

// Whether the scenery is the same, apart from which poses the doors are in.
spec fn Scene.has_same_tracing(self, before: Scene) -> Bool {
  @painting == before.painting
    and @doorways.keys() == before.doorways.keys()
    and (every name, was in before.doorways { @doorways.get(name)?.poses == was.poses })
    and @occluders.all.size == before.occluders.all.size
    and every number, was in before.occluders.all {
      @occluders.all[number] == Occluder { ..was, is_standing: @occluders.all[number].is_standing }
    }
}

spec fn Scene.is_unchanged(self, before: Scene, who: CharacterId) -> Bool {
  is_same(@figures.get(who.id), before.figures.get(who.id))
}

// Whether both are missing, or they only differ in the spans that they've kept.
spec fn is_same(a: Figure?, b: Figure?) -> Bool {
  a?.character == b?.character and a?.serial == b?.serial and a?.rim == b?.rim
}
