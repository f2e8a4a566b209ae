// All that the back office supplies, once it's been read and checked.
import time { YearMonth }
import ./blocks { Block, Definitions, Product }
import ./calendar { Hour }
import ./coverage { Limits }
import ./units { Power, Price }

pub data Demand { hour: Hour, power: Power }
pub data MonthForecast { month: YearMonth, demand: List<Demand>, limits: Limits }

pub data Portfolio {
  months: List<MonthForecast>,
  definitions: Definitions,
  existing: List<Block>,
  prices: Map<Product, Price>,
}
