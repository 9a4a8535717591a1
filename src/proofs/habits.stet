// Lemmas about the habits. The public ones are for the proof that the lights last.
part of habits

pub proof fn unused_light_is_kept(habits: Habits, kept: Int, from: NightHour, light: Int) {
  require habits.is_usual_lighting_need(kept, from) and habits.is_usual_light(light)
  claim kept >= light - habits.light_tonight()

  prove every night in habits.nights {
    week.with_a_tenth(light_to_come(night, from, habits.tonight))
      >= light_of(night) - habits.light_tonight()
  }
}

pub proof fn light_adds_up(
  after: Habits,
  before: Habits,
  minute: Minute,
  demands: PerOutlet<Demand>,
) {
  require after.has_learned(before, minute, demands)
  claim if minute % (24 * 60) < 5 * 60 + 59 or minute % (24 * 60) >= 18 * 60 {
    after.nights == before.nights
      and after.light_tonight() == before.light_tonight() + for_both_lamps(demands)
  }
}

proof fn no_outlets_need_nothing(habits: Habits, from: NightHour) {
  claim habits.is_usual_need(0, [false; outlet_count], from)
}
