// The help says that a tie goes to the earlier habit, so each habit's rows have to stay together.
test "the factory's order goes habit by habit" {
  habits = Phrase.all.map(phrase => Int(phrase.habit))
  expect habits == habits.sorted()
  expect Habit.all.map(habit => Phrase.all.first_where(phrase => phrase.habit == habit))
    == [some(:sorry), some(:with_respect), some(:tiger), some(:between_us), some(:to_be_clear)]
}
