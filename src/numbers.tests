// A ? stands for a new scene.
fn filled(order: Str, issued: [Text] = []) -> Text {
  var slots = List<Text?>()
  for word in order.words() {
    slots.push(if word == "?" { none } else { word })
  }

  fill(slots, issued).join(" ")
}

expect filled("24 ? ? 25 ?") == "24 24A 24B 25 25A"
expect filled("24 24B ? 25") == "24 24B 24C 25"
expect filled("? ? 1") == "A1 B1 1"
expect filled("? A1 ? 1") == "AA1 A1 B1 1"
expect filled("24 ? ? 24A ? 24B") == "24 A24A B24A 24A A24B 24B"
expect filled("24Y ? ? ? 25 3AZ ?") == "24Y 24Z 24AA 24AB 25 3AZ 3BA"
expect filled("1-7 ? 1-8") == "1-7 1-7A 1-8"

test "a letter that's taken elsewhere is passed over" {
  expect filled("24 ? 25 24A") == "24 24B 25 24A"
  expect filled("24 ? 25", issued: ["24A", "24B"]) == "24 24C 25"
}
