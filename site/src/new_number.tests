import ./progress { Progress, leave_a_game }
import ./yard { Yard }

test "a new secret is never the one before" (yard: Yard, number: SecretNumber) {
  expect yard.secret(number_after(Progress().visit(yard, number), number)) != yard.secret(number)
}

test "a new secret never has the kept game's number" {
  var progress = Progress()
  _ = leave_a_game(edit progress, :night)
  expect number_after(progress.visit_in(:night), 1) == 3
}
