// The replay's claims go by `Modes.of` too, so they wouldn't notice a slip in it.
test "each piece of equipment has its own field" {
  singles = [
    Modes { heater: :on },
    Modes { camera: :on },
    Modes { radio: :on },
    Modes { pointing: :ground },
  ]

  named = singles.map(modes => Equipment.all.filter(each => modes.of(each) is not none))
  expect named == [[:heater], [:camera], [:radio], [:pointing]]
}
