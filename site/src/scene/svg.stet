// Small helpers for writing SVG's paths and transforms.
import ../rules/vector { Vector }

pub fn pair(point: Vector) -> Text { "{point.x.to_fixed(1)} {point.y.to_fixed(1)}" }

pub fn translate(to: Vector) -> Text { "translate({pair(to)})" }

pub fn rotate(radians: F64) -> Text { "rotate({radians.to_degrees().to_fixed(1)})" }

pub fn line_through(points: [Vector]) -> Text { "M {points.map(pair).join(" L ")}" }
