import ./samples { review, talk_in_three_parts }

fn times_of(meeting: Meeting) -> List<(Int, Int, Int)> {
  slots_of(meeting).map(slot => (slot.opens, slot.starts, slot.ends))
}

test "looking time comes before a segment's slides, rounded up to a minute" {
  expect times_of(review())[..3] == [(0, 0, 4), (4, 7, 22), (22, 23, 45)]
}

test "each part's looking time comes straight before it, and is rounded up by itself" {
  expect times_of(talk_in_three_parts()) == [(0, 3, 17), (17, 21, 31), (31, 34, 50)]
}

test "silent reading gets no looking time" {
  var meeting = review()
  meeting.segments[3].parts[0].slides = 10
  expect slots_of(meeting) == slots_of(review())
}

test "looking time and silent reading aren't spoken" {
  spoken = spoken_minutes(review(), slots_of(review()))
  silent = List.filled_by(86, at => at).filter(at => not spoken.any(minute => minute.at == at))
  expect silent == [4, 5, 6, 22, 45, 46, 47, 48, 49, 50]
}
