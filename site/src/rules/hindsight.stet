// Your swaps, judged by the true rarities that the last day reveals.
import ./packets { PrintRun, packet_pence }
import ./stickers { Bundle }
import ./term { Swap }

pub fn true_pence(run: PrintRun, bundle: Bundle) -> Int {
  bundle.stickers.sum(it => run.rarity(it).pence) + bundle.packets * packet_pence
}

// What the asker came out ahead by, in pence. It's negative if they overpaid.
pub fn profit(run: PrintRun, swap: Swap) -> Int {
  true_pence(run, swap.deal.gets) - true_pence(run, swap.deal.gives)
}

pub fn yours(swaps: [Swap]) -> List<Swap> { swaps.filter(swap => swap.deal.asker == :you) }

pub data Extremes { best: Swap, worst: Swap }

pub fn extremes(run: PrintRun, swaps: [Swap]) -> Extremes? {
  claim (result is none) == (every swap in swaps { swap.deal.asker != :you })
  claim if result is some(found) {
    swaps.has(found.best)
      and found.best.deal.asker == :you
      and swaps.has(found.worst)
      and found.worst.deal.asker == :you
  }

  claim if result is some(found) {
    every swap in swaps {
      if swap.deal.asker == :you {
        profit(run, found.worst) <= profit(run, swap) <= profit(run, found.best)
      }
    }
  }

  // Taking the two ends of a sorted list keeps them apart even when every swap is tied.
  ranked = yours(swaps).sorted_by(swap => profit(run, swap))
  Extremes { best: try ranked.last(), worst: try ranked.first() }
}
