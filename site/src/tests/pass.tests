// Passing a bar in the final.
import ../stadium { Stadium }
import ../test_helpers/player { card_of, earn, in_final }

test "the last bar can't be passed" {
  var contest = in_final()
  earn(edit contest, "– – – – – –")
  expect card_of(contest) == "– – – – –" and not contest.can_pass()
  expect contest.stadium == Stadium(:shackleton)
}
