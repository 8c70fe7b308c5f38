// Finds who is near a place, without looking at everyone.
import shading { Vec2 }
import ./field

const bucket_size = 3
const columns = field.width / bucket_size
const rows = field.height / bucket_size

pub data Member { id: Int, at: Vec2 }

pub type Crowd { buckets: List<List<Member>> }

pub fn Crowd.new() -> Crowd {
  Crowd { buckets: List.filled(columns * rows, List<Member>()) }
}

pub fn Crowd.clear(edit self) {
  for edit bucket in @buckets { bucket.clear() }
}

pub fn Crowd.add(edit self, id: Int, at: Vec2) {
  @buckets[row_of(at.y) * columns + column_of(at.x)].push(Member { id, at })
}

pub fn Crowd.each_near(self, at: Vec2, radius: F32, visit: fn(Member)) {
  for row in row_of(at.y - radius)..=row_of(at.y + radius) {
    for column in column_of(at.x - radius)..=column_of(at.x + radius) {
      for member in @buckets[row * columns + column] {
        if (member.at - at).length_squared() < radius * radius { visit(member) }
      }
    }
  }
}

fn column_of(x: F32) -> Int { (x / bucket_size).to_int_clamped(0, columns - 1) }
fn row_of(y: F32) -> Int { (y / bucket_size).to_int_clamped(0, rows - 1) }
