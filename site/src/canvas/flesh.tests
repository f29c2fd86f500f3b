import ../rules/levels { levels }

fn faces(silhouette: Silhouette) -> List<Text> {
  var found = List<Text>()
  for square, feature in features(silhouette) {
    if feature.facing is some(way) { found.push("{square.x},{square.y} {way.name}") }
  }

  found
}

test "the face is at the far end of the head, whichever way that lies, and needs a head" {
  expect ["tOhh", "hhOt", "h\nO\nt", "tO\n.h", "tO"].map(
    drawing => faces(Silhouette(drawing)).join("")
  ) == ["4,1 right", "1,1 left", "1,1 up", "2,2 down", ""]
}

test "each of the nine faces right, from its last column" {
  silhouette = levels[each(0..levels.size)].silhouette
  nose = silhouette.parts.keys().sorted_by(square => -square.x)[0]
  expect faces(silhouette) == ["{nose.x},{nose.y} right"]
}
