// Why each label is listed once.
part of schedule

// What `fault_of` returns, for any place.
spec fn fault_for(place: Place, titles: [Title]) -> Fault? {
  match place {
    :in_the_open => :not_enclosed
    :in_wall => :label_in_wall
    :on_divider => :label_on_divider
    :in_space(space) => if titles.get(space) is some(:undivided(corner)) {
      :not_separated(corner)
    } else {
      none
    }
  }
}

proof fn counted_once(
  schedule: Schedule,
  labels: [Label],
  places: [Place],
  titles: [Title],
  label: Label,
) {
  require are_distinct(labels), labels.size == places.size, titles.size == schedule.rows.size
  require every space, row in schedule.rows { row.title == titles[space] }
  require every i, place in places {
    if place is :in_space(space) {
      space < titles.size and (titles[space] == :room(labels[i]) or titles[space] is :undivided(_))
    }
  }

  require every space, title in titles {
    if title is :room(named) {
      any i, place in places { place == :in_space(space) and labels[i] == named }
    }
  }

  require every i, place in places {
    schedule.times_flagged(labels[i]) == Int(fault_for(place, titles) is not none)
  }

  require every flag in schedule.flags { labels.has(flag.label) }
  claim schedule.times_measured(label) + schedule.times_flagged(label) == Int(labels.has(label))
}
