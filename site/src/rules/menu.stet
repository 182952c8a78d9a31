// The courses, and what they cost.

pub const course_count = 12

pub type CourseNumber = Int where 0 <= it < course_count

const titles: List<Text> = [
  "Aperitif", "Olives", "Soup", "Oysters", "Fish", "Sorbet",
  "Roast", "Salad", "Cheese", "Pudding", "Fruit", "Coffee",
]

// Courses are priced in pairs, so that both players face the same six prices.
const pair_prices = [11, 13, 15, 16, 13, 12]

pub fn title(course: CourseNumber) -> Text { titles[course] }
pub fn price(course: CourseNumber) -> Int { pair_prices[course / 2] }

// The most that a player can still be asked for, after covering this many courses.
pub spec fn most_still_owed(covered: Int) -> Int { pair_prices[covered..].sum() }

pub proof fn both_players_face_the_same_prices() {
  claim every round in 0..6 { price(2 * round) == price(2 * round + 1) }
}
