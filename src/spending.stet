// Running totals of what has been paid, for each period that a limit covers.
import ./basics { Amount, Money, Payee, Phone, Reais }
import ./calendar { Periods }

pub data Payment { at: Moment, amount: Amount, phone: Phone, payee: Payee }

// A group of payments that share a limit. The numbers are those of `Periods`.
pub type Bucket = day(Int) | night(Int) | month(Int) | phone_day(Phone, Int) | payee_day(Payee, Int)

// All payments together would be more cents than 64 bits can count.
pub data TotalTooLarge {}

pub type Spending { pub readonly total: Money, by_bucket: Map<Bucket, Money> }
  claim every _, spent in @by_bucket { spent <= @total }

pub fn Spending.new() -> Spending {
  claim every bucket: Bucket { result.spent(bucket) == 0 }

  Spending { total: 0, by_bucket: Map() }
}

pub fn Spending.spent(self, bucket: Bucket) -> Money { @by_bucket.get(bucket) else 0 }

pub spec fn falls_in(bucket: Bucket, payment: Payment, periods: Periods) -> Bool {
  match bucket {
    :day(day) => day == periods.day
    :night(night) => periods.night == night
    :month(month) => month == periods.month
    :phone_day(phone, day) => phone == payment.phone and day == periods.day
    :payee_day(payee, day) => payee == payment.payee and day == periods.day
  }
}

pub fn Spending.add(edit self, payment: Payment, periods: Periods) {
  claim fails == (old @total.units + payment.amount.units > Int.max_value())
  claim if fails { identical(self, old self) }

  // A payment counts once, to the cent, in each bucket that it falls in, and in no other.
  claim if succeeds {
    every bucket: Bucket {
      @spent(bucket).units
        == (old self).spent(bucket).units
          + if falls_in(bucket, payment, periods) { payment.amount.units } else { 0 }
    }
  }

  @total = Reais(@total).checked_add(payment.amount) else fail TotalTooLarge {}
  @by_bucket.get_or_insert(:day(periods.day), 0) += payment.amount
  @by_bucket.get_or_insert(:month(periods.month), 0) += payment.amount
  @by_bucket.get_or_insert(:phone_day(payment.phone, periods.day), 0) += payment.amount
  @by_bucket.get_or_insert(:payee_day(payment.payee, periods.day), 0) += payment.amount
  if periods.night is some(night) { @by_bucket.get_or_insert(:night(night), 0) += payment.amount }
}
