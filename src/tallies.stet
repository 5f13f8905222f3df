// Finds and weighs the habits that comments share.
import ./habits { Habit, Tally, weight }
import ./review { Review }
import ./words { Span }

// Returns the habits that this entry shares, each with the other entries, and the heaviest first.
pub fn habits_of(review: Review, entry: Size) -> List<Tally> {
  require entry < review.passages.size

  // Each names all the other entries that have the habit, however far away, and weighs them all.
  claim every tally in result { is_tally(review, entry, tally) }

  // The audience would notice a habit that's in the comment next door too, so that's always heavy.
  claim every tally in result { is_heavy_if_next_door(tally, entry) }

  // No habit that another entry has too is left out.
  claim every habit, _ in review.habit_uses[entry].value {
    if others_with(review, habit, entry).size > 0 { result.any(tally => tally.habit == habit) }
  }

  claim every at in 1..result.size { result[at - 1].weight >= result[at].weight }

  tallies = review.habit_uses[entry].keys().filter_map(habit => tally_of(review, entry, habit))
  tallies.sorted_by(tally => -tally.weight)
}

// Returns none if no other entry has the habit.
fn tally_of(review: Review, entry: Size, habit: Habit) -> Tally? {
  claim (result is none) == others_with(review, habit, entry).is_empty()
  claim if result is some(tally) {
    tally.habit == habit
      and tally.entries == others_with(review, habit, entry)
      and tally.weight == weight(entry, tally.entries)
      and is_heavy_if_next_door(tally, entry)
  }

  var entries = List<Size>()
  for other, theirs in review.habit_uses {
    invariant entries
      == range_list(0, other).filter(user => user != entry and has_habit(review, user, habit))

    if other != entry and theirs.has(habit) { entries.push(other) }
  }

  if entries.is_empty() { return none }
  Tally { habit, weight: weight(entry, entries), entries }
}

// Where an entry has one of its habits.
pub fn spans_of(review: Review, entry: Size, habit: Habit) -> [Span] {
  review.habit_uses[entry].value[habit]
}

// Returns the habits that are in two or more comments, with the heaviest first. Each has its weight
// in the entry where it weighs most.
pub fn all_habits(review: Review) -> List<Tally> {
  var users = Map<Habit, List<Size>>(), tallies = List<Tally>()
  for entry, own in review.habit_uses {
    for habit, _ in own.value { users.get_or_insert(habit, []).push(entry) }
  }

  for habit, entries in users {
    weights = entries.map(entry => weight(entry, entries.filter(other => other != entry)))
    if entries.size > 1 and weights.max() is some(most) {
      tallies.push(Tally { habit, entries, weight: most })
    }
  }

  tallies.sorted_by(tally => -tally.weight)
}

spec fn has_habit(review: Review, entry: Int, habit: Habit) -> Bool {
  review.habit_uses.get(entry) is some(uses) and uses.has(habit)
}

spec fn others_with(review: Review, habit: Habit, entry: Int) -> [Int] {
  range_list(0, review.habit_uses.size)
    .filter(other => other != entry and has_habit(review, other, habit))
}

spec fn is_tally(review: Review, entry: Size, tally: Tally) -> Bool {
  has_habit(review, entry, tally.habit)
    and tally.entries.size > 0
    and tally.entries == others_with(review, tally.habit, entry)
    and tally.weight == weight(entry, tally.entries)
}

spec fn is_heavy_if_next_door(tally: Tally, entry: Int) -> Bool {
  tally.is_heavy() or every other in tally.entries { (other - entry).abs() != 1 }
}
