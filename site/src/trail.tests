import ./helpers { breath_of }

test "the wind carries each part of the ribbon as far as its age" {
  expect stretches(breath_of([(300, 1000), (1000, 500)]), :blowing) == [
    Stretch { register: :chest, points: "-300,1220 -100,1220 -100,520" },
    Stretch { register: :head, points: "-100,520 0,520" },
  ]
}
