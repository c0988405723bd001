import ./samples { review }

test "looking time comes before a segment's slides, rounded up to a minute" {
  expect slots_of(review())[..3] == [
    Slot { opens: 0, starts: 0, ends: 4 },
    Slot { opens: 4, starts: 7, ends: 22 },
    Slot { opens: 22, starts: 23, ends: 45 },
  ]
}

test "silent reading gets no looking time" {
  var meeting = review()
  meeting.segments[3].parts[0].slides = 10
  expect slots_of(meeting) == slots_of(review())
}

test "looking time and silent reading aren't spoken" {
  spoken = spoken_minutes(review(), slots_of(review()))
  silent = List.filled_by(86, at => at).filter(at => not spoken.any(minute => minute.at == at))
  expect silent == [4, 5, 6, 22, 45, 46, 47, 48, 49, 50]
}
