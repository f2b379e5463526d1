import ../../habits { Habit }

// A habit's name, beside the color that its years have on the map.
pub view HabitTag(habit: Habit) {
  <span class="habit-tag"><i style.background-color={habit.color}></i>{habit.label}</span>
}
