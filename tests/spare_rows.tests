// These tests see only what a user of the package would. A table that's named `grown` is the one
// that the package gave before it left spare rows out.

import covering { Choice, Model }
import ./helpers { lines, model_of, numbered, switches, words }

fn at_most_five_of_twenty() -> Model {
  var model = switches(20)
  model.add_count(List.filled_by(20, at => Choice("p{at}", "1")), most: 5)
  model
}

test "a first row goes if the later ones have all of its pairs" {
  expect lines(model_of(numbered(4, 3)).generate())
    == words("1011 2022 0112 1100 2121 0220 1202 2210 2201 1020 0001")
  expect lines(model_of(numbered(4, 3)).generate(1)) == words("0000 1111 2222")
}

test "a row goes from the middle of a table with a need, and the report stays" {
  var model = Model.new()
  san = model.add_parameter("san", ["none", "asan", "tsan"])
  link = model.add_parameter("link", ["static", "shared"])
  os = model.add_parameter("os", ["linux", "mac", "windows"])
  model.add_need(
    [san.set_to("asan"), san.set_to("tsan")],
    [link.set_to("shared"), os.set_to("linux"), os.set_to("mac")],
  )

  table = model.generate()
  expect lines(table, " ") == [
    "none static linux",
    "asan shared linux",
    "tsan shared linux",
    "asan shared mac",
    "tsan shared mac",
    "none static windows",
    "none static mac",
    "none shared windows",
  ]
  expect table.impossible.map(group => "{group}") == [
    "san=asan, link=static",
    "san=asan, os=windows",
    "san=tsan, link=static",
    "san=tsan, os=windows",
  ]
}

test "a row is only spare at the strength that was asked for" {
  var model = Model.new()
  salt = model.add_parameter("salt", ["none", "low", "high"])
  sugar = model.add_parameter("sugar", ["none", "low", "high"])
  heat = model.add_parameter("heat", ["off", "on"])
  doses = [salt.set_to("low"), salt.set_to("high"), sugar.set_to("low"), sugar.set_to("high")]
  model.add_count(doses, most: 1, condition: [heat.set_to("on")])
  grown: List<Text> = [
    "none none off", "low none on", "high none off", "none low on", "low low off", "high low off",
    "none high on", "low high off", "high high off", "high none on",
  ]

  expect lines(model.generate(), " ") == grown[..2] + grown[3..]
  expect model.generate(3).rows.size == 14
}

test "at most 5 of 20 ingredients lose two rows, and two dozen at strength 3" {
  grown = words("""
    00000000000000000000 10111100000000000000 01101011000000000000 11010110000000000000
    11100001100000000000 00011111000000000000 00011010110000000000 11000100110000000000
    00100001011100000000 11011000001000000000 00000110101100000000 11011000000100000000
    00000000000011111000 11110000000010000000 00001111000010000000 00000000111110000000
    11110000000001000000 00001111000001000000 00000000111101000000 11110000000000100000
    00001111000000100000 00000000111100100000 11110000000000010000 00001111000000010000
    00000000111100010000 11110000000000001000 00001111000000001000 00000000111100001000
    00000000000000000111 11110000000000000100 00001111000000000100 00000000111100000100
    00000000000011110100 11000000000000001110 00111100000000000010 00000011110000000010
    00000000001111000010 10000000000000110011 01111000000000000001 00000111100000000001
    00000000011110000001 00000000000001001001
    """)

  table = at_most_five_of_twenty().generate()
  expect grown.size == 42 and lines(table) == grown[2..]
  expect table.impossible.is_empty()
  expect at_most_five_of_twenty().generate(3).rows.size == 301 - 24
}

test "a row goes if the others have all of its triples" {
  grown = words("""
    00000000000 10011111111 01010101010 11001010101 00111001100 10100110011 01101100111 11110011000
    11000101100 00110110101 00001011010 11111000011 10100001111 01010010100 10011100000 01101111010
    00100000000 10000000110 01000001001
    """)

  expect grown.size == 19 and lines(switches(11).generate(3)) == grown[1..]
}

test "a table with no spare row stays as it was grown" {
  grown = words("""
    00000 10111 20222 30333 01123 11032 21301 31210 02231 12320 22013 32102 03312 13203 23130 33021
    """)

  expect grown.size == 16 and lines(model_of(numbered(5, 4)).generate()) == grown
}

test "a required row stays even if it's spare, however much of it was filled in" {
  var model = model_of(numbered(4, 3))
  model.require_row(List.filled_by(each(0, 1, 4), at => Choice("p{at}", "0")))
  expect lines(model.generate()) == ["0000"] + lines(model_of(numbered(4, 3)).generate())
}
