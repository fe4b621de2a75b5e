// The days of term, and the money and points that depend on them.

pub const days_a_week = 5
pub const term_days = 3 * days_a_week

pub type Day = Int where 1 <= it <= term_days

pub const weekly_pence = 120

// Making an offer, asking a price, buying a packet and trading at the fence each take one turn.
pub const turns_a_recess = 3
pub const minutes_a_turn = 5

pub const points_a_page = 100
pub const points_a_spare_day = 5
pub const full_album_points = 200

const weekdays: List<Text> = ["Monday", "Tuesday", "Wednesday", "Thursday", "Friday"]

pub fn weekday(day: Day) -> Str { weekdays[(day - 1) % days_a_week] }

pub fn week(day: Day) -> Int { (day - 1) / days_a_week + 1 }

// Pocket money comes each Monday.
pub fn pocket_money_by(day: Day) -> Int {
  claim result == 120 * [1, 6, 11].count(monday => monday <= day)

  week(day) * weekly_pence
}

// A page earns more the sooner it's finished, so waiting for a better deal has a cost.
pub fn page_points(day: Day) -> Int { points_a_page + (term_days - day) * points_a_spare_day }

expect weekday(1) == "Monday" and weekday(10) == "Friday" and weekday(11) == "Monday"
expect week(5) == 1 and week(6) == 2 and week(15) == 3
expect page_points(1) == 170 and page_points(15) == 100
