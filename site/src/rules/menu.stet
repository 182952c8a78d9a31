// The courses, what they cost, and which of them are served.

pub const full_menu_size = 12
const fruit = 10

pub type CourseNumber = Int where 0 <= it < full_menu_size
pub type CourseBeforeFruit = Int where 0 <= it < fruit

const titles: List<Text> = [
  "Aperitif", "Olives", "Soup", "Oysters", "Fish", "Sorbet",
  "Roast", "Salad", "Cheese", "Pudding", "Fruit", "Coffee",
]

// Courses are priced in pairs, so that both players face the same six prices.
const pair_prices = [11, 13, 15, 16, 13, 12]

pub fn title(course: CourseNumber) -> Text { titles[course] }
pub fn price(course: CourseNumber) -> Int { pair_prices[course / 2] }

// The courses of one meal. `called_in` is the one that was due when coffee was called for.
pub data Menu { called_in: CourseBeforeFruit? = none }

// A pair that has begun is finished first, so that both players get equal turns.
pub fn Menu.turns_before_fruit(self) -> Int {
  course = @called_in else return fruit
  course + course % 2
}

pub fn Menu.turn_count(self) -> Int { @turns_before_fruit() + full_menu_size - fruit }

// The course that's served in this turn. Turns are counted from 0.
pub fn Menu.served(self, turn: Int) -> CourseNumber {
  require 0 <= turn < @turn_count()

  if turn < @turns_before_fruit() { turn } else { fruit + turn - @turns_before_fruit() }
}

pub fn Menu.struck_off(self) -> List<CourseNumber> {
  first = @turns_before_fruit()
  List.filled_by(fruit - first, index => CourseNumber(first + index))
}

// The most that a player can still be asked for, after covering this many courses.
pub spec fn Menu.most_still_owed(self, covered: Int) -> Int {
  rounds = @turns_before_fruit() / 2
  if covered > rounds { 0 } else { pair_prices[covered..rounds].sum() + price(fruit) }
}

pub proof fn both_players_face_the_same_prices(menu: Menu) {
  claim every round in 0..menu.turn_count() / 2 {
    price(menu.served(2 * round)) == price(menu.served(2 * round + 1))
  }
}

// The courses come in order and end with Fruit and Coffee. The rest are just those struck off.
pub proof fn each_course_is_served_or_struck_off(menu: Menu, course: CourseNumber) {
  spec turns = menu.turn_count()
  claim every turn in 1..turns { menu.served(turn - 1) < menu.served(turn) }
  claim title(menu.served(turns - 2)) == "Fruit" and price(menu.served(turns - 2)) == 12
  claim title(menu.served(turns - 1)) == "Coffee" and price(menu.served(turns - 1)) == 12
  claim menu.struck_off().has(course) != (any turn in 0..turns { menu.served(turn) == course })

  spec first = menu.turns_before_fruit()
  if first <= course < fruit { prove menu.struck_off()[course - first] == course }
}

// A call leaves the earlier courses alone, and Fruit comes at the opener's first turn from then on.
pub proof fn fruit_comes_as_soon_as_turns_are_equal(called_in: CourseBeforeFruit) {
  spec menu = Menu { called_in }
  spec fruit_turn = if called_in % 2 == 0 { called_in } else { called_in + 1 }
  claim menu.turn_count() == fruit_turn + 2
  claim every turn in 0..fruit_turn { menu.served(turn) == turn }
}
