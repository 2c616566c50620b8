// Shows that counting a tour's members is the same as counting people by their records.
part of rosters

proof fn headcounts_agree(
  roster: Roster,
  tour: Tour,
  need: Need,
  day: Int,
  done: Int,
  limits: Limits,
) {
  require roster.is_planned_by(tour, limits) and 0 <= done <= roster.people.size
  claim tour.members[..done].count(
    member => readiness.is_present(tour, member, day)
      and readiness.is_qualified(member.firefighter, need, day)
  )
    == roster.people[..done].count(
      person => roster.can_send(person, tour.days, tour.travel, day, limits)
        and readiness.is_qualified(person.firefighter, need, day)
    )

  if done > 0 {
    headcounts_agree(roster, tour, need, day, done - 1, limits)
    presence_agrees(roster, roster.people[done - 1], tour, tour.members[done - 1], day, limits)
  }
}

proof fn presence_agrees(
  roster: Roster,
  person: Person,
  tour: Tour,
  member: Member,
  day: Int,
  limits: Limits,
) {
  require roster.is_plan_of(person, member, tour.days, limits)
  claim readiness.is_present(tour, member, day)
    == roster.can_send(person, tour.days, tour.travel, day, limits)

  prove every away in tour.days.first..tour.days.last + 1 {
    (member.plan[away - tour.days.first].absence is none)
      == availability.can_work(person.known, roster.crew.id, tour.days, away, limits)
  }
}

pub proof fn read_for_later_days(roster: Roster, day: Int, later: Int, limits: Limits) {
  require roster.is_read_for(day, limits) and day <= later
  claim every person in roster.people { person.known.is_enough(later, limits) } by {
    history.enough_for_later_days(person.known, day, later, limits)
  }
}
