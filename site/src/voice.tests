fn registers(poses: [Pose]) -> Text {
  var singer = Singer(poses[0])
  var names = List<Text>()
  for pose in poses {
    singer = singer.steered(pose)
    names.push(singer.register.name)
  }

  names.join(" ")
}

test "the voice flips higher going up than it does coming down" {
  pitches: List<Pitch> = [300, 850, 851, 700, 550, 549, 700]
  expect registers(pitches.map(pitch => Pose { pitch })) == "chest chest head head head chest chest"
}

test "a change of vowel alone can flip the voice, either way" {
  vowels: List<Vowel> = [:oh, :oo, :ee, :oh, :ah]
  expect registers(vowels.map(vowel => Pose { pitch: 600, vowel })) == "chest chest head head chest"
}

test "a change of effort alone can flip the voice, either way" {
  efforts: List<Effort> = [:belt, :easy, :soft, :easy, :belt]
  expect registers(efforts.map(effort => Pose { pitch: 700, effort }))
    == "chest chest head head head"
  expect registers(efforts.map(effort => Pose { pitch: 600, vowel: :ay, effort }))
    == "chest chest head head head"
  expect registers([Pose { pitch: 900 }, Pose { pitch: 600 }, Pose { pitch: 600, effort: :belt }])
    == "head head chest"
}

test "closing the vowel lowers the cliff a step at a time" {
  expect Vowel.all.map(vowel => Pose { pitch: 0, vowel }.cliff().top) == [950, 850, 750, 650, 550]
  expect Vowel.all.map(vowel => Pose { pitch: 0, vowel }.cliff().foot) == [650, 550, 450, 350, 250]
}

test "effort raises the cliff and makes it taller" {
  expect Pose { pitch: 0, effort: :soft }.cliff() == Cliff { foot: 450, top: 650 }
  expect Pose { pitch: 0, effort: :belt }.cliff() == Cliff { foot: 650, top: 1050 }
}
