// Has the planner choose coils from each stock, for --target.
import ./failure { Failure }
import ./model { CoilDelay, Proposal }
import ./planner { Answer }
import ./set_name
import ./target { Target }
import ./traffic { Traffic }

// What's asked of each stock's search.
pub data Brief {
  target: Target,
  percentage: Text,        // the target as the user wrote it
  start: List<CoilDelay>,  // the coils to begin with, shortest first
}

// An answer for each stock, and a message for each that misses the target.
pub data Plan { answers: List<Proposal> = [], misses: List<Text> = [] }

pub fn make_plan(traffic: Traffic, stocks: [Proposal], brief: Brief) -> Plan {
  proved require every stock in stocks { planner.is_from(stock.design.coils, brief.start) }

  if traffic.packet_count() == 0 {
    reason = "no packets, so --target has nothing to judge coils by"
    fail match traffic {
      :generated(_) => Failure.bad_option("--packets 0 sends {reason}")
      :recorded(_) => Failure.bad_trace("the trace has {reason}")
    }
  }

  var plan = Plan {}
  for stock in stocks {
    Answer { coils, is_miss } = traffic.plan(stock.design, brief.start, brief.target)
    design = stock.design.with_only(coils)
    plan.answers.push(Proposal { name: set_name.format(coils), design })
    if is_miss {
      plan.misses.push("the stock `{stock.name}` misses the target of {brief.percentage}")
    }
  }

  plan
}
