// How the payments on receipts add up, in all and for a creator.
part of lines

proof fn payments_make_the_cash_value(receipt: Receipt) {
  claim sum_of(payments_on(receipt)) == receipt.cash_value.units
}

// Each receipt has just one payment to a creator, so a creator's line can be worked out from the
// receipts that name them.
pub proof fn creator_is_paid_once_per_receipt(receipts: [Receipt], key: Text?) {
  spec payments = payments_in(receipts)

  claim needs_line(payments, :creator, key)
    == receipts.any(receipt => key_of(receipt.shares.creator.name) == key)
  claim first_spelling(payments, :creator, key)
    == receipts.first_where(
      receipt => key_of(receipt.shares.creator.name) == key
    )?.shares.creator.name
  claim paid_to(payments, :creator, key) == receipts.sum(
    receipt => only_if(
      key_of(receipt.shares.creator.name) == key,
      receipt.shares.creator.amount.units,
    )
  )

  if receipts.last() is some(last) {
    earlier = receipts[..receipts.size - 1]
    creator_is_paid_once_per_receipt(earlier, key)
    prove payments == payments_in(earlier) + payments_on(last)
    prove every payment in payments_on(last)[1..] { payment.role != :creator }
    prove paid_to(payments_on(last), :creator, key)
      == only_if(key_of(last.shares.creator.name) == key, last.shares.creator.amount.units)
  }
}
