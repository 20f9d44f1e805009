import icons { Icon }
import ../rules/phrases { Habit, Phrase }
import ../rules/sentence

// Each habit has a picture as well as a color, so that nobody has to tell them apart by color.
pub view HabitIcon(habit: Habit) {
  match habit {
    :sorry => <Icon name={icons.cloud_rain}/>
    :office => <Icon name={icons.briefcase}/>
    :flirty => <Icon name={icons.sparkles}/>
    :honest => <Icon name={icons.heart}/>
    :firm => <Icon name={icons.hand}/>
  }
}

// A sentence with each phrase underlined in its habit's color.
pub view Phrases(draft: [Phrase]) {
  for at, phrase in draft key at {
    {sentence.joint(at)}
    <span class="phrase habit-{phrase.habit.name}">{phrase.words}</span>
  }
}

pub view HabitDot(habit: Habit) {
  <span class="habit-dot habit-{habit.name}" title={habit.label}><HabitIcon habit={habit}/></span>
}

pub view HabitTag(habit: Habit) {
  <span class="habit-tag"><HabitDot habit={habit}/>{habit.label}</span>
}
