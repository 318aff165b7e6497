import ../rules/clauses { Dollars }
import ../words { signed_money }

// A gain or a loss to the traveller. It draws nothing for zero.
pub view Difference(amount: Dollars) {
  if amount != 0 {
    <span class="difference" class.loss={amount < 0}>{signed_money(amount)}</span>
  }
}
