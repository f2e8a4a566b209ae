// The model for small markets, which tries every order list.
import ../search { Goals }
import ./market { Market, Rank }

pub fn best_rank(market: Market, goals: Goals) -> Rank {
  var lists: List<List<Int>> = [[]]
  for quote in market.quotes {
    amounts = market.amounts(quote, goals)
    lists = lists.flat_map(list => amounts.map(lots => list + [lots]))
  }

  lists.map(list => market.outcome(list).rank(goals)).min() else panic("one list orders nothing")
}
