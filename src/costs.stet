// Decides which of a run's searches use the probe. By their coils and traffic, it makes some runs a
// hundred times quicker and others several times slower. So a run goes in *stints* of the method
// that has been quicker so far, and tries the other on one search after each.
//
// *Work* is about how many coils were looked at, which is the same on every machine.

// A search that's `uncounted` is a plain one. It's for runs so quick that counting would slow them.
pub type Method = uncounted | plain | probing

pub type Costs {
  may_probe: Bool,
  method: Method = :plain,
  is_trial: Bool = true,
  // A stint ends by a count. If it ended by its work, trials would mostly come at busy times.
  searches_left: Int = 1,
  plain: Cost = Cost {},
  probing: Cost = Cost {},
}

// Each method starts with a search that took almost no work, so that it always has a mean.
data Cost { searches: Int = 1, work: Int = 1 }

// These were chosen by timing.
const quick_search = 32  // If plain searches take less work than this, the probe isn't tried.
const lead = 32          // A stint takes about this many times as much work as a trial.
const memory = 1 << 16   // Past this many searches, they count for half, since traffic may change.

pub fn Costs.new(may_probe: Bool) -> Costs { Costs { may_probe } }

// Returns the method for a search that's about to start.
pub inline fn Costs.next_method(edit self) -> Method {
  if not @may_probe { return :uncounted }

  if @searches_left == 0 { @choose_method() }
  @searches_left -= 1
  @method
}

// Takes the work of the last search, unless it was uncounted.
pub fn Costs.add_search(edit self, work: Size) {
  edit cost = if @method is :probing { @probing } else { @plain }
  cost.searches += 1
  cost.work += work
}

fn Costs.choose_method(edit self) {
  if @plain.searches + @probing.searches > memory {
    (@plain, @probing) = (@plain.half(), @probing.half())
  }

  (plain, probing) = (@plain.mean(), @probing.mean())
  @is_trial = not @is_trial
  if @is_trial {
    (@method, @searches_left) = (if @method is :plain { :probing } else { :plain }, 1)
  } else if plain < quick_search {
    (@method, @searches_left) = (:uncounted, lead)
  } else {
    @method = if probing < plain { :probing } else { :plain }

    // A mean of few searches may be far too low, so a stint at most doubles them.
    known = if probing < plain { @probing.searches } else { @plain.searches }
    @searches_left = min(lead * max(plain, probing) / min(plain, probing), known)
  }
}

fn Cost.mean(self) -> Int { @work.ceil_div(@searches) }

fn Cost.half(self) -> Cost {
  Cost { searches: @searches.ceil_div(2), work: @work.ceil_div(2) }
}
