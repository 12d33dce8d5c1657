// Each board on the bench has a numbered seat.

pub const seat_count = 32

pub type Seat = Int where 0 <= it < seat_count
