// The page shows a move before the server has saved it, so both work out the new order here.

// Puts `id` just before `before_id`, or last if there's no such stop.
pub fn moved(stops: [Text], id: Str, before_id: Text?) -> List<Text> {
  // No stop is lost or repeated, and none is added but `id`.
  claim every stop: Text { result.has(stop) == (stop == id or stops.has(stop)) }
  claim if stops.all_distinct(stop => stop) { result.all_distinct(stop => stop) }

  var others = stops.filter(stop => stop != id)
  others.insert(others.find_where(stop => stop == before_id) else others.size, id)
  others
}

expect moved(["a", "b", "c"], "c", "a") == ["c", "a", "b"]
expect moved(["a", "b", "c"], "a", "c") == ["b", "a", "c"]
expect moved(["a", "b", "c"], "a", none) == ["b", "c", "a"]
