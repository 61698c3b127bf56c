// What the geometry's tests share.
import ./grid { Point }
import ./region { Region, polygon }

pub fn box(left: Int, top: Int, right: Int, bottom: Int) -> Region {
  polygon([Point(left, top), Point(right, top), Point(right, bottom), Point(left, bottom)])
}
