const ann = Stake { owner: "Ann", room: "attic" }
const bob = Stake { owner: "Bob", room: "attic" }

test "a move takes no more than the stake has, and leaves the total alone" {
  var deposit = Deposit.empty()
  deposit.pay_in(ann, 500)
  expect deposit.move(ann, bob, 120.01) == 120.01
  expect deposit.share("Ann") == 379.99 and deposit.share("Bob") == 120.01
  expect deposit.move(ann, bob, 400) == 379.99
  expect deposit.shares().keys() == ["Bob"]
  expect deposit.protected == 500
}
