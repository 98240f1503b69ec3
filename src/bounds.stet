// The smallest upright rectangle around some points.
import vectors { Vec2 }

pub data Bounds { low: Vec2<F64>, high: Vec2<F64> }

pub fn Bounds.new(points: [Vec2<F64>]) -> Bounds {
  var low = points[0], high = points[0]
  for point in points {
    low = low.min(point)
    high = high.max(point)
  }

  Bounds { low, high }
}

pub fn Bounds.size(self) -> Vec2<F64> { @high - @low }
