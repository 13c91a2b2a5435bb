data Stage { name: Text, seen: List<Text> = [] }

fn relayed(failing_parcel: Int) -> List<Stage>? {
  stages = ["a", "b", "c"].map(name => Stage { name })
  run(stages, 3, Text(""), 2, (number, edit stage, edit parcel) => {
    parcel = if stage.name == "a" { "{number}a" } else { parcel + stage.name }
    stage.seen.push(parcel)
    number != failing_parcel
  })
}

test "every parcel goes through every stage, in order" {
  stages = relayed(-1) else panic("it stopped")
  expect stages[2].seen == ["0abc", "1abc", "2abc"]
}

test "a step can stop it" { expect relayed(each(0..3)) is none }
