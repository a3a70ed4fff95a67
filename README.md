# Creature of Habit

A quiet piece of interactive fiction about a clerk who crosses a park twice a day.
