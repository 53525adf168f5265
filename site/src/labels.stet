// Lays out the note names beside the score, so that each can be read. Lengths are in pixels.

pub const line_height = 15

pub data Place { column: Size, top: Int }

// `tops` is where each name would like to be, from the highest down. A name stays there unless it's
// crowded. If one column is too short for them all, they take turns in several.
pub fn arrange(tops: [Int], height: Int) -> List<Place> {
  require height >= line_height
  claim result.size == tops.size

  // No name is cut off, and none prints over another.
  claim every place in result { 0 <= place.top <= height - line_height }
  claim every place in result { place.column < columns_for(tops.size, height) }
  claim every i in 0..result.size {
    every j in 0..i {
      result[j].column != result[i].column or result[j].top + line_height <= result[i].top
    }
  }

  columns = columns_for(tops.size, height)
  var places = List<Place>()
  for i, wanted in tops {
    highest = if i < columns { 0 } else { places[i - columns].top + line_height }
    lowest = height - line_height * (1 + (tops.size - 1 - i) / columns)
    places.push(Place { column: i % columns, top: min(max(wanted, highest), lowest) })
  }

  places
}

pub fn columns_for(count: Size, height: Int) -> Size {
  require height >= line_height

  max(count.ceil_div(height / line_height), 1)
}

expect arrange([], 70).is_empty()
expect arrange([10, 25, 200], 300).map(place => place.top) == [10, 25, 200]
expect arrange([-4, 3, 290, 290], 300).map(place => place.top) == [0, 15, 270, 285]
expect arrange([0, 5, 15, 20, 30, 45], 70).map(place => place.column) == [0, 1, 0, 1, 0, 1]
