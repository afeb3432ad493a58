// Decides a payment from the allowances that apply to it.
import ./basics { Amount, Money }
import ./policy { Kind }

// Where an allowance comes from. A stolen phone's is always zero.
pub type Rule =
  | stolen_phone
  | customer(Kind)
  | new_phone_single
  | new_phone_daily
  | new_payee_single
  | new_payee_daily

// `used` can be above `limit`, as it is after a cut to less than was already paid.
pub data Allowance { rule: Rule, limit: Money, used: Money }

pub fn Allowance.remaining(self) -> Money {
  claim result.units == max(@limit.units - @used.units, 0)

  if @used < @limit { @limit - @used } else { 0 }
}

// `binding` is the allowance that leaves the least, or the first of those if several tie.
pub data Decision { may_go: Bool, binding: Allowance, allowances: List<Allowance> }

pub spec fn Decision.binds_first_least(self) -> Bool {
  @allowances.all(other => @binding.remaining() <= other.remaining())
    and @allowances.first_where(one => one.remaining() == @binding.remaining()) == @binding
}

pub fn decide(amount: Amount, allowances: [Allowance]) -> Decision {
  require not allowances.is_empty()

  claim result.allowances == allowances and allowances.has(result.binding)
  claim every other in allowances { result.binding.remaining() <= other.remaining() }
  claim result.binds_first_least()
  claim result.may_go == (amount <= result.binding.remaining())
  claim result.may_go
    == every one in allowances { one.used.units + amount.units <= one.limit.units }

  binding = allowances.min_by(one => one.remaining().units) else panic("the list isn't empty")
  Decision { may_go: amount <= binding.remaining(), binding, allowances }
}
