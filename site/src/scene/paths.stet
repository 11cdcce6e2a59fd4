// Writes points as SVG wants them.
import ../rules/geometry { Vector }
import ../rules/masonry

pub const view_box = "0 0 {masonry.width} {masonry.height}"

pub fn pair(spot: Vector) -> Text { "{spot.x.to_fixed(1)} {spot.y.to_fixed(1)}" }
pub fn through(corners: [Vector]) -> Text { "M" + corners.map(corner => pair(corner)).join("L") }
pub fn around(corners: [Vector]) -> Text { through(corners) + "Z" }
pub fn moved_to(spot: Vector) -> Text { "translate({pair(spot)})" }
