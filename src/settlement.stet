// Works out everything that the partners are offered, which the report then lays out.
import ./alternative { Imbalance, closest_whole, imbalance }
import ./division { Division, is_below_share }
import ./partnership { Item, Partner, Partnership, Shares }
import ./payment { Payment, Worth, payment_for }
import ./proposal { propose }
import ./workable { best_workable }

pub data Settlement { proposal: Division, fallback: Fallback }

// What's offered besides the proposal, which depends on what the proposal splits.
pub type Fallback =
  | splits_nothing
  | splits_divisible(Alternative)
  | splits_indivisible(Item, Workable?, Alternative)

// There's a payment if there's an imbalance, and the partners gave a worth.
pub data Alternative { whole: Division, imbalance: Imbalance?, payment: Payment? }

// The best workable division. `is_beaten` says whether the alternative beats it.
pub data Workable { division: Division, leaves_both_short: Bool, is_beaten: Bool }

pub spec fn payment_in(settlement: Settlement) -> Payment? {
  match settlement.fallback {
    :splits_nothing => none
    :splits_divisible(alternative) | :splits_indivisible(_, _, alternative) => alternative.payment
  }
}

pub fn settle(partnership: Partnership, worth: Worth?) -> Settlement {
  // The only payment is the one for the alternative.
  spec proposed = propose(partnership)
  claim if proposed.split is not none and worth is some(agreed) {
    payment_in(result)
      == payment_for(closest_whole(proposed, partnership.shares), partnership.shares, agreed)
  } else {
    payment_in(result) is none
  }

  // Each partner is told just when the workable division leaves them below their own share.
  claim if result.fallback is :splits_indivisible(_, some(workable), _) {
    every partner: Partner {
      workable.leaves_both_short == is_below_share(workable.division, partnership.shares, partner)
    }
  }

  shares = partnership.shares
  proposal = propose(partnership)
  if proposal.split is none { return Settlement { proposal, fallback: :splits_nothing } }

  alternative = Alternative.of(closest_whole(proposal, shares), shares, worth)
  item = proposal.split_indivisible()
    else return Settlement { proposal, fallback: :splits_divisible(alternative) }

  workable = best_workable(proposal, alternative.whole, shares).map(division => Workable {
    division,
    leaves_both_short: division.leaves_both_short(),
    is_beaten: alternative.whole.beats(division),
  })

  Settlement { proposal, fallback: :splits_indivisible(item, workable, alternative) }
}

fn Alternative.of(whole: Division, shares: Shares, worth: Worth?) -> Alternative {
  payment = if worth is some(agreed) { payment_for(whole, shares, agreed) } else { none }
  Alternative { whole, imbalance: imbalance(whole, shares), payment }
}
