import ../tests/helpers/days { quiet_day }
import ../rules/lot { Use }

test "the ending tells what came of the use that the player named" {
  (use, sequel) = each(
    (Use.fond, "On Sundays you stay in it until noon, on principle."),
    (Use.plain, "It keeps you two feet off the floor, as promised."),
    (Use.sore, "You set the alarm for six, and feel faintly judged."),
  )
  sale = quiet_day([:tell(:bed, use)], last: [:bed]).sale
  expect in_your_room(sale).map(history => history.future) == [sequel]
}

test "each thing has its own use's sequel, and its past only if it was asked about" {
  sale = quiet_day(
    [:tell(:cot, :sore), :ask(:pot), :tell(:lemon, :fond), :tell(:quilt, :plain)],
    last: [:lemon, :pot, :cot],
  ).sale
  expect in_your_room(sale).map(history => "{history.past} {history.future}") == [
    "You never asked about it. It waits, folded, for bad news. You don't like to look at it.",
    "It went to and from the bakery for thirty years, never empty. You never told him what it was for.",
    "You never asked about it. The lemon made one small glass. A pip is coming up in a cup.",
  ]
}

test "his room blames only the questions that touched each thing" {
  sale = quiet_day([:ask(:lemon), :ask(:armchair), :ask(:lantern)]).sale
  expect in_his_room(sale) == [
    History {
      thing: :lemon,
      arrival: "Kept, because you asked about the lemon tree and storm lantern",
      past: "Ida grew it from a pip, and it flowered just in time.",
      future: "In October he picks the lemon himself.",
    },
  ]
}

test "his room doesn't give away a story that was never asked for" {
  sale = quiet_day([:ask(:lantern), :ask(:painting)]).sale
  expect in_his_room(sale).map(history => history.past) == ["You never heard its story."]
}
