// The buoys go from the highest bell to the lowest.
pub table Buoy | title: Str {
  tern         | "Tern"
  gull         | "Gull"
  puffin       | "Puffin"
  seal         | "Seal"
  whale        | "Whale"
}
