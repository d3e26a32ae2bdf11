// Why the bills are in date order.
part of bills

pub proof fn bills_follow_history(bills: [Bill], history: History) {
  require are_bills_of(bills, history)
  claim are_in_order(bills)
  claim every bill in bills {
    history[0].day < bill.end.day <= history[history.size - 1].day
  }

  prove every at in 0..bills.size {
    every later in at + 1..bills.size { bills[at].last < bills[later].last }
  }
}
