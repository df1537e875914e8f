expect ending(:person(0)) == "#person=0" and ending(:person(26_999)) == "#person=26999"
expect ending(:fisherman) == "#fisherman" and ending(none) == ""
expect subject_of("#person=5") == :person(5) and subject_of("#fisherman") == :fisherman

pub const bad_endings: List<Text> = [
  "#person=27000", "#person=-1", "#person=05", "#person=5x", "#person=",
  "#person=99999999999999999999999", "#%", "#person=%35", "#",
]

test "an ending that's nearly a link leads nowhere" {
  near_misses: List<Text> = [
    "", "person=5", "#person=+5", "#person=-0", "#person=00", "#person=5.0", "#person= 5",
    "#person=1_0", "#person=５", "#Person=5", "##person=5", "#person=5#person=5", "#fisherman=",
    "#person=18446744073709551621",
  ]

  for text in bad_endings + near_misses { expect subject_of(text) is none }
}
