part of survey

proof fn one_antenna_stays_on_top(survey: Survey, link: Link, near_top: Int, far_top: Int) {
  claim if survey.can_carry(link, near_top, far_top)
      and survey.elevations(link, near_top, far_top) is some(tops) {
    link.path.is_clear(tops)
      and (any near in 0..=near_top { survey.is_working_beam(link, near, far_top) }
        or any far in 0..=far_top { survey.is_working_beam(link, near_top, far) })
  }

  tops = survey.elevations(link, near_top, far_top) else return
  prove every near in 0..=near_top {
    every far in 0..=far_top {
      if survey.is_working_beam(link, near, far) {
        lift = min(near_top - near, far_top - far)
        link.path.is_clear(tops) and survey.is_working_beam(link, near + lift, far + lift)
      }
    }
  } by {
    lift = min(near_top - near, far_top - far)
    if survey.elevations(link, near, far) is some(low)
        and survey.elevations(link, near + lift, far + lift) is some(lifted) {
      beam.raising_never_blocks(link.path, low, lifted)
    }
  }
}

proof fn section_prices_add_up(survey: Survey, low: Int, high: Int) {
  require low <= high
  decreases high - low
  claim range_list(low, high).sum(below => survey.next_section_price(below))
    == (survey.mast_prices.get(high - 1) else 0) - (survey.mast_prices.get(low - 1) else 0)

  if low < high { section_prices_add_up(survey, low, high - 1) }
}
