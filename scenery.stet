// Draws characters into a painted isometric background, behind its pillars, arches and doors.

pub module

import ./src/character
import ./src/contradiction
import ./src/geometry
import ./src/location
import ./src/picture
import ./src/scene
import ./src/sprite

pub type Coordinate = geometry.Coordinate
pub type Point = geometry.Point
pub type Rect = geometry.Rect
pub type Color = picture.Color
pub type Extent = picture.Extent
pub type Picture = picture.Picture

// What a modder supplies.
pub type Location = location.Location
pub type Outline = location.Outline
pub type Door = location.Door
pub type Pose = location.Pose
pub type Patch = location.Patch
pub type Sprite = sprite.Sprite

// What a game works with.
pub type Scene = scene.Scene
pub type Character = character.Character
pub type Side = character.Side
pub type CharacterId = scene.CharacterId
pub type DoorState = location.DoorState
pub type Target = scene.Target
pub type Exposure = character.Exposure

// What can go wrong.
pub type Contradiction = contradiction.Contradiction
pub type Contradictions = contradiction.Contradictions
pub type OutlineName = contradiction.OutlineName
pub type Owner = location.Owner
pub type NoSuchCharacter = scene.NoSuchCharacter
pub type DoorError = scene.DoorError
