// Reads a chance back from its words, so that tests can compare what the player compares.
pub fn height_of(label: Str) -> Int {
  match label {
    "<1%" => 0
    ">99%" => 100
    "all" | "certain" => 101
    else => label.strip_suffix("%")?.to_int() else panic("not a chance")
  }
}

// Whether the share of the items that are counted is within two points of a percentage.
pub fn is_about<T>(percent: F64, items: [T], is_counted: fn(T) -> Bool) -> Bool {
  (100.0 * F64(items.count(is_counted)) / F64(items.size) - percent).abs() < 2.0
}
