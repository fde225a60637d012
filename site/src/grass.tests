import ./dunes { Dune }

test "nothing grows on the face, where it would hide the game" {
  terrain = each(Dune.all).new_game().terrain
  for stroke in strokes(terrain, 7) {
    at = stroke.to
    expect at.y < terrain.crest(at.x) + 5 or at.y > terrain.foot(at.x)
  }
}
